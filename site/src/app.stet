// Fold the Perfect Pastry: a puzzle of folding, rolling and trimming.
import widgets/tooltips
import ./state/baker
import ./state/game
import ./views/bench { Bench }
import ./views/inside { Inside }
import ./views/order_card { OrderCard }

view Page() {
  <div class="bakery light" on.keydown.escape={baker.let_go()}>
    <header>
      <h1>"Fold the " <em>"Perfect"</em> " Pastry"</h1>
    </header>
    <main>
      <OrderCard order={game.order}/>
      <Bench/>
      <Inside sheet={game.sheet} order={game.order.slice}/>
    </main>
    <tooltips.Tooltips/>
  </div>
}
