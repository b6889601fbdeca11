import ../rules/menu { Order }
import ./slice { Legend, SliceDiagram }

pub view OrderCard(order: Order) {
  <section class="order-card" aria-label="Order card">
    <p class="heading">
      <span class="customer">"For {order.customer}"</span>
      <span class="par">"Par {order.par}"</span>
    </p>
    <h2>{order.name}</h2>
    <p class="wish">"“{order.wish}”"</p>
    <SliceDiagram stacks={order.slice}/>
    <Legend/>
  </section>
}
