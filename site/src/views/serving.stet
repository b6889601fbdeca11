// What takes the bench's place while a pastry bakes, and once it's cut.
import router
import ../rules/attempt { Serving }
import ../rules/judging { Verdict }
import ../rules/menu { Order }
import ../state/baker
import ../state/links
import ../state/oven
import ../state/shop
import ./baked_pastry { BakedPastry }
import ./stars { Stars }
import ./words
import ./worktop { Worktop }

pub view Counter(serving: Serving, order: Order) {
  <div class="heat" class.lit={oven.progress < 0.48}></div>
  <p class="caption">
    if oven.progress < 0.52 { "Rising…" } else { "Cut through slice {words.row_name(serving.row)}" }
  </p>
  <Worktop><BakedPastry stacks={serving.slice} progress={oven.progress}/></Worktop>
  <div class="receipt" role="status">
    if oven.progress < 1.0 {
      <p class="waiting">"Something smells good…"</p>
      <button autofocus on.click={oven.hurry()}>"Skip"</button>
    } else if serving.verdict == :perfect {
      <Praise moves={serving.moves} order={order}/>
    } else {
      <div class="outcome">
        <h2>"Not quite what was ordered"</h2>
        <p>{complaint(serving.verdict)}</p>
      </div>
      <button class="primary" autofocus on.click={oven.leave()}>"Back to the bench"</button>
    }
  </div>
}

view Praise(moves: Size, order: Order) {
  live count = judging.stars(moves, order.par)

  <Stars count={@count}/>
  <div class="outcome">
    <h2>{compliment(@count)}</h2>
    <p>"Served in {moves.with_noun("move", "moves")}. Par is {order.par}."</p>
  </div>
  <button
    on.click={
      oven.leave()
      baker.start_over()
    }
  >
    "Try again"
  </button>
  if shop.scores.next_waiting(after: order.id) is some(next) {
    <button class="primary" autofocus on.click={router.push(links.to_order(next.id))}>
      "Next order"
    </button>
  } else {
    <p class="finished">"You've served every order in the book. Bravo, chef!"</p>
  }
}

table compliment(count: Int) -> Str {
  3    => "The perfect pastry!"
  2    => "Delicious!"
  else => "Worth the wait!"
}

fn complaint(verdict: Verdict) -> Text {
  match verdict {
    :perfect => ""
    :too_short(by) => "The slice is {by.with_noun("square", "squares")} too short."
    :too_long(by) => "The slice is {by.with_noun("square", "squares")} too long."
    :wrong_stacks(count) => "{count.with_noun("stack has", "stacks have")} the wrong layers."
  }
}
