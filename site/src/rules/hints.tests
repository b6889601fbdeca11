import time { Date }
import ./home_made
import ./job { Job }
import ./plain { pastry_of }
import ./spelling { spell_row, spell_rows }
import ./special

test "following the hints fills each order in par" {
  set_time_limit(120s)
  order = each(menu.orders)
  var current = order.sheet
  for left in reverse 1..=order.par {
    :make(move, remaining) = search_for_hint(current, order) else panic("there was no move to make")
    expect remaining == left
    current = current.after(move)
  }

  expect search_for_hint(current, order) == :bake
}

// To give up here would be to suggest Undo with nothing to undo.
test "any day's special has a hint from its start" (day: Date) {
  set_time_limit(120s)
  order = special.with_id(special.id_for(day)) else panic("there's no special")
  expect moves_left(search_for_hint(order.sheet, order)) == order.par
}

// No claim says when a hint gives up. These orders are small enough not to try its patience.
test "after any two moves, a hint gives up only if the plain version finds no way either" {
  set_time_limit(120s)
  order = each(menu.orders.filter(it => it.id == "baton" or it.id == "kiss"))
  for first in solver.legal_moves(order.sheet) {
    begun = order.sheet.after(first)
    for second in solver.legal_moves(begun) {
      current = begun.after(second)
      pastry = plain.Pastry { ..pastry_of(spell_rows(current.rows)), rolls: current.rolls }
      expect moves_left(search_for_hint(current, order))
        == pastry.fewest_moves(spell_row(order.slice), order.par + 2)
    }
  }
}

test "a hint looks two moves further ahead than par" {
  claw = menu.orders.first_where(it => it.id == "bear-claw") else panic("no such order")
  expect moves_left(search_for_hint(claw.sheet, Order { ..claw, par: 2 })) == 4
  expect search_for_hint(claw.sheet, Order { ..claw, par: 1 }) == :go_back
}

test "hints lead through a home-made order that's too much for a hint's own search" {
  set_time_limit(120s)
  order = home_made.order_of(home_made.hardest) else panic("there's no order")
  expect search_for_hint(order.sheet, order) == :go_back
  var current: Attempt = Job(:order(order))
  for left in reverse 1..=5 {
    :make(move, remaining) = next_hint(current) else panic("there was no move to make")
    expect remaining == left
    current = current.after(move)
  }

  expect next_hint(current) == :bake
}

test "after any first move in a home-made order, a hint is as good as the plain version" {
  order = home_made.order_of(home_made.rye) else panic("there's no order")
  for first in solver.legal_moves(order.sheet) {
    begun: Attempt = Job(:order(order)).after(first)
    expect moves_left(next_hint(begun))
      == pastry_of(spell_rows(begun.sheet.rows)).fewest_moves(spell_row(order.slice), 4)
  }
}

table moves_left(hint: Hint) -> Int? {
  :make(_, remaining) => remaining
  :bake               => 0
  :go_back            => none
}
