// Every slice that could be cut from the sheet as it stands, so that nothing has to be remembered.
import ../rules/judging { Verdict }
import ../rules/layers { Stack }
import ../rules/sheet { Sheet }
import ./slice { SliceDiagram }
import ./words { row_name }

fn summary(verdict: Verdict) -> Text {
  match verdict {
    :perfect => "Just right"
    :too_short(by) => "{by} too short"
    :too_long(by) => "{by} too long"
    :wrong_stacks(count) => "{count} wrong"
  }
}

pub view Inside(sheet: Sheet, order: [Stack]) {
  <section class="inside" aria-labelledby="inside-title">
    <h2 id="inside-title">"Inside your pastry " <small>"each row, left to right"</small></h2>
    <ol>
      for y, row in sheet.rows key y {
        verdict = judging.judge(row, order)
        <li class.perfect={verdict == :perfect}>
          <p><b>"Slice {row_name(y)}"</b><span class="summary">{summary(verdict)}</span></p>
          <SliceDiagram stacks={row} marks={judging.marks(row, order)}/>
        </li>
      }
    </ol>
  </section>
}
