// The page's title, and the buttons beside it.
import icons { Icon }
import router
import ../rules/menu
import ../state/game
import ../state/links
import ../state/oven
import ../state/shop
import ../state/sound
import ./help { Help }
import ./order_book { OrderBook }

pub view Masthead() {
  var shows_book = false
  var shows_help = false

  <header>
    <h1>"Fold the " <em>"Perfect"</em> " Pastry"</h1>
    <button aria-label="Order book" on.click={@shows_book = true}>
      <Icon name={icons.book_open}/>
      <span class="wide-only">"Order book"</span>
      <span class="total">"★ {shop.scores.total_stars()}/{menu.orders.size * 3}"</span>
    </button>
    <button
      aria-label="Today's special"
      on.click={
        oven.leave()
        router.push(links.to_todays_special())
      }
    >
      <Icon name={icons.croissant}/>
      <span class="wide-only">"Today's special"</span>
    </button>
    <button
      aria-label="Make an order"
      on.click={if game.trial is none { router.push(links.to_kitchen) }}
    >
      <Icon name={icons.chef_hat}/>
      <span class="wide-only">"Make an order"</span>
    </button>
    <button
      class="icon"
      aria-label="Sound"
      data-tip="Sound"
      aria-pressed={sound.is_on}
      on.click={sound.toggle()}
    >
      <Icon name={if sound.is_on { icons.volume_2 } else { icons.volume_x }}/>
    </button>
    <button
      class="icon"
      aria-label="How to play"
      data-tip="How to play"
      on.click={@shows_help = true}
    >
      <Icon name={icons.circle_question_mark}/>
    </button>
  </header>
  if @shows_help { <Help on.close={@shows_help = false}/> }
  if @shows_book { <OrderBook on.close={@shows_book = false}/> }
}
