// Fold the Perfect Pastry: a puzzle of folding, rolling and trimming.
import router
import widgets/tooltips
import ./rules/attempt { Attempt }
import ./rules/scores { Scores }
import ./rules/solver { has_order }
import ./state/baker
import ./state/game
import ./state/home_orders
import ./state/keys
import ./state/kitchen
import ./state/links
import ./state/oven
import ./state/shop
import ./views/bench { Bench }
import ./views/inside { Inside }
import ./views/layout_card { LayoutCard }
import ./views/link_notice { LinkNotice }
import ./views/masthead { Masthead }
import ./views/order_card { OrderCard }
import ./views/slice_chooser { SliceChooser }

// A score is saved only for a pastry that has just been cut and has its order inside. It goes
// under that order's id, with the moves that made it.
claim before Scores.record(_, id, moves) {
  any Attempt.cut(baked) returned _ {
    has_order(baked.sheet, baked.order().slice)
      and id == baked.order().id
      and moves == baked.moves.size
  }
}

claim never uses Scores.record except [shop.note_served]

// This first runs before anything is drawn, so the page never opens on an idle bench by mistake.
task follow_address {
  restart on links.request

  match links.request {
    :order(id) => open_order(id)
    :home_made(link) => {
      clear_bench()
      await home_orders.open(link)
    }
    :kitchen => open_kitchen()
  }
}

// Back can restore a page just as it was left, though its tab has worked in the kitchen since.
task follow_kitchen_work {
  restart on kitchen.work

  if game.trial is some(trial) and not kitchen.work.is_of(trial) { open_kitchen() }
}

fn open_kitchen() {
  clear_bench()
  game.take_up_trial()
}

fn open_order(id: Str) {
  order = shop.scores.order_for(id)
  if order.id != game.order?.id {
    clear_bench()
    game.take_up(order)
  }

  // Once the address names the order, Back and Reload return to it.
  if order.id != id { router.replace(links.to_order(order.id)) }
}

fn clear_bench() {
  oven.leave()
  baker.choose(:fold)
}

view Page() {
  <div class="bakery light" on.keydown={keys.press(event)}>
    <Masthead/>
    <main>
      if game.attempt is some(attempt) {
        <OrderCard order={attempt.order()}/>
        <Bench job={attempt}/>
        <Inside sheet={attempt.sheet} order={attempt.order().slice}/>
      } else if game.trial is some(trial) {
        <LayoutCard layout={trial.layout()}/>
        <Bench job={trial}/>
        <SliceChooser trial={trial}/>
      } else {
        <LinkNotice/>
      }
    </main>
    <tooltips.Tooltips/>
  </div>
}
