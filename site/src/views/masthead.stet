// The page's title, and the buttons beside it.
import icons { Icon }
import ../rules/menu
import ../state/shop
import ./order_book { OrderBook }

pub view Masthead() {
  var shows_book = false

  <header>
    <h1>"Fold the " <em>"Perfect"</em> " Pastry"</h1>
    <button aria-label="Order book" on.click={@shows_book = true}>
      <Icon name={icons.book_open}/>
      <span class="wide-only">"Order book"</span>
      <span class="total">"★ {shop.record.total_stars()}/{menu.orders.size * 3}"</span>
    </button>
    <button aria-label="Today's special" on.click={shop.open_special()}>
      <Icon name={icons.croissant}/>
      <span class="wide-only">"Today's special"</span>
    </button>
  </header>
  if @shows_book { <OrderBook on.close={@shows_book = false}/> }
}
