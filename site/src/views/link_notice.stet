// What shows in place of an order while its link is checked, or if it's no good.
import ../state/home_orders
import ./order_book { OrderBook }

pub view LinkNotice() {
  var shows_book = false

  <section class="notice" aria-label="Home-made order">
    <div role="status">
      if home_orders.is_no_good {
        <h2>"This link is no good"</h2>
        <p>"It's damaged, or holds an order that the test kitchen couldn't have made."</p>
      } else {
        <p><span class="spinner"></span>" The chef is trying this order out…"</p>
      }
    </div>
    if home_orders.is_no_good {
      <button class="primary" autofocus on.click={@shows_book = true}>"Open the order book"</button>
    }
  </section>
  if @shows_book { <OrderBook on.close={@shows_book = false}/> }
}
