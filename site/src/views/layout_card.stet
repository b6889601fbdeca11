// Where a maker lays out their first sheet.
import page
import ../rules/layout { Layout, max_depth, max_length, min_depth, min_length }
import ../state/baker
import ./advice { explain_dropped }
import ./slice { Legend, Pat }
import ./words { row_name }

pub view LayoutCard(layout: Layout) {
  live length = layout.sheet.length()
  live depth = layout.sheet.depth()

  // The notice of dropped moves goes over the card's words, or over its key if those are out of
  // sight.
  var is_notice_low = false

  fn press_square(x: Int, y: Int) {
    baker.change_filling(x, y)
    if baker.dropped_moves > 0 and page.rect("#kitchen-words") is some(words) {
      @is_notice_low = words.y < 0.0
    }
  }

  <section class="layout" aria-labelledby="kitchen-title">
    <h2 id="kitchen-title">"Test kitchen"</h2>
    <p id="kitchen-words">
      "Press a square to change its filling, and your moves are made again. "
      "Changing the size clears them. A filling can stop a roll."
    </p>
    <div class="sizes">
      <Sizes
        label="Long"
        unit="squares long"
        least={min_length}
        most={max_length}
        chosen={@length}
        on.choose={baker.resize(value, @depth)}
      />
      <Sizes
        label="Deep"
        unit="rows deep"
        least={min_depth}
        most={max_depth}
        chosen={@depth}
        on.choose={baker.resize(@length, value)}
      />
    </div>
    <div class="squares" role="group" aria-label="First sheet">
      for y, row in layout.sheet.rows key y {
        <div class="line">
          <span class="letter" aria-hidden="true">"{row_name(y)}"</span>
          for x, _ in row key x {
            top = layout.top_at(x, y)
            <button
              class="plain square"
              aria-label="Row {row_name(y)}, square {x + 1}: {top.label}"
              on.click={press_square(x, y)}
            >
              <Pat layer={top}/>
            </button>
          }
        </div>
      }
    </div>
    <Legend/>
    // The bench has this notice too, and gives it to a screen reader.
    if baker.dropped_moves > 0 {
      <p class="dropped" class.low={@is_notice_low} aria-hidden="true">
        {explain_dropped(baker.dropped_moves)}
      </p>
    }
  </section>
}

view Sizes(label: Str, unit: Str, least: Int, most: Int, chosen: Int, on.choose: Int) {
  <div class="size">
    <span aria-hidden="true">{label}</span>
    <div class="segmented" role="group" aria-label="How many {unit}">
      for size in least..=most {
        <button aria-label="{size} {unit}" aria-pressed={size == chosen} on.click={on.choose(size)}>
          "{size}"
        </button>
      }
    </div>
  </div>
}
