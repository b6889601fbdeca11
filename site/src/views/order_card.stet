import ../rules/menu { Order }
import ../state/shop
import ./slice { Legend, SliceDiagram }
import ./stars { Stars }

pub view OrderCard(order: Order) {
  <section class="order-card" aria-label="Order card">
    <p class="heading">
      <span class="customer">"For {order.customer}"</span>
      <span class="par">"Par {order.par}"</span>
    </p>
    <div class="title">
      <h2 dir="auto">{order.name}</h2>
      if shop.scores.best.get(order.id) is some(best) {
        <p class="best">
          <Stars count={shop.scores.stars(order)}/>
          "Best {best}"
          <span class="sr-only">
            if best == 1 { " move" } else { " moves" }
          </span>
        </p>
      }
    </div>
    <p class="wish">"“{order.wish}”"</p>
    <SliceDiagram stacks={order.slice}/>
    <Legend/>
  </section>
}
