// The dialog in which to choose an order.
import icons { Icon }
import ../rules/menu { Order }
import ../rules/shelf { Entry }
import ../state/game
import ../state/home_orders
import ../state/links
import ../state/oven
import ../state/shop
import ./panel { Panel }
import ./slice { SliceDiagram }
import ./stars { Stars }

pub view OrderBook(on.close) {
  <Panel title="Order book" is_wide={true} on.close={on.close()}>
    <ol class="orders">
      for index, order in menu.orders {
        <li>
          <Ticket
            title="{index + 1}. {order.name}"
            order={order}
            address={links.to_order(order.id)}
            on.choose={on.close()}
          />
        </li>
      }
    </ol>
    // This takes the focus when a Remove button that had it goes.
    <section class="home-made" aria-labelledby="home-made-title" tabindex="-1">
      <h3 id="home-made-title">"Home-made orders"</h3>
      if home_orders.listed.is_empty() {
        <p>"Orders that you make, or open from a friend's link, are listed here."</p>
      } else {
        <ol>
          for entry in home_orders.listed { <HomeMade entry={entry} on.choose={on.close()}/> }
        </ol>
      }
    </section>
  </Panel>
}

view HomeMade(entry: Entry, on.choose) {
  live order = entry.link.design()?.with_par(entry.par)

  if @order is some(order) {
    <li>
      <Ticket
        title={order.name}
        order={order}
        address={links.to_home_made(entry.link)}
        is_slice_named={true}
        on.choose={
          // The order in hand may be at this address already, and then it isn't opened again.
          if order.id == game.order?.id { home_orders.list(entry) }
          on.choose()
        }
      />
      <button
        class="ghost small"
        aria-label="Remove {order.name}"
        on.click={home_orders.unlist(entry.id)}
      >
        <Icon name={icons.trash_2}/>"Remove"
      </button>
    </li>
  }
}

// Home-made orders can share a name, so a screen reader needs their slices to tell them apart.
view Ticket(title: Str, order: Order, address: Href, is_slice_named: Bool = false, on.choose) {
  <a
    class="ticket"
    href={address}
    aria-current={if order.id == game.order?.id { "page" }}
    on.click={
      oven.leave()
      on.choose()
    }
  >
    <b dir="auto">{title}</b>
    <div aria-hidden={not is_slice_named}><SliceDiagram stacks={order.slice}/></div>
    <span class="score">
      <Stars count={shop.scores.stars(order)}/>
      if shop.scores.best.get(order.id) is some(best) {
        "Best {best}, par {order.par}"
      } else {
        "Par {order.par}"
      }
    </span>
  </a>
}
