// The dialog in which to choose an order.
import ../rules/menu { Order }
import ../state/game
import ../state/oven
import ../state/shop
import ./panel { Panel }
import ./slice { SliceDiagram }
import ./stars { Stars }

pub view OrderBook(on.close) {
  <Panel title="Order book" is_wide={true} on.close={on.close()}>
    <ol class="orders">
      for index, order in menu.orders {
        <li><Ticket number={index + 1} order={order} on.choose={on.close()}/></li>
      }
    </ol>
  </Panel>
}

view Ticket(number: Int, order: Order, on.choose) {
  <a
    class="ticket"
    href={shop.link_to(order.id)}
    aria-current={if order.id == game.order?.id { "page" }}
    on.click={
      oven.leave()
      on.choose()
    }
  >
    <b>"{number}. {order.name}"</b>
    <div aria-hidden="true"><SliceDiagram stacks={order.slice}/></div>
    <span class="score">
      <Stars count={shop.record.stars(order)}/>
      if shop.record.best.get(order.id) is some(best) {
        "Best {best}, par {order.par}"
      } else {
        "Par {order.par}"
      }
    </span>
  </a>
}
