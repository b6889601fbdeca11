// Fold the Perfect Pastry: a puzzle of folding, rolling and trimming.
import router
import widgets/tooltips
import ./state/baker
import ./state/game
import ./state/keys
import ./state/oven
import ./state/shop
import ./views/bench { Bench }
import ./views/inside { Inside }
import ./views/masthead { Masthead }
import ./views/order_card { OrderCard }

task follow_address {
  restart on shop.requested_id

  order = shop.requested_order()
  if order.id != game.order.id {
    oven.leave()
    baker.choose(:fold)
    game.begin(order)
  }

  // Once the address names the order, Back and Reload return to it.
  if order.id != shop.requested_id { router.replace(shop.link_to(order.id)) }
}

view Page() {
  <div class="bakery light" on.keydown={keys.press(event)}>
    <Masthead/>
    <main>
      <OrderCard order={game.order}/>
      <Bench/>
      <Inside sheet={game.sheet} order={game.order.slice}/>
    </main>
    <tooltips.Tooltips/>
  </div>
}
