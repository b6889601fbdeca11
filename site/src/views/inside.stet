// Every slice that could be cut from the sheet as it stands, so that nothing has to be remembered.
import ../rules/judging { Verdict }
import ../rules/layers { Stack }
import ../rules/sheet { Sheet }
import ./slice { SliceDiagram }
import ./slices_heading { SlicesHeading }
import ./words { row_name }

fn summary(verdict: Verdict) -> Text {
  match verdict {
    :perfect => "Just right"
    :too_short(by) => "{by} too short"
    :too_long(by) => "{by} too long"
    :wrong_stacks(count) => "{count} wrong"
  }
}

pub view Inside(sheet: Sheet, order: [Stack]) {
  <section class="slices inside" aria-labelledby="inside-title">
    <SlicesHeading id="inside-title" title="Inside your pastry"/>
    <ol>
      for y, row in sheet.rows key y {
        verdict = judging.judge(row, order)
        <li class.perfect={verdict == :perfect}>
          <p><b>"Slice {row_name(y)}"</b><span class="summary">{summary(verdict)}</span></p>
          <SliceDiagram stacks={row} marks={judging.marks(row, order)}/>
        </li>
      }
    </ol>
  </section>
}
