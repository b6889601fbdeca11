import codec
import sha256
import ./spelling { spell_row, spell_rows }

test "any day's special can be filled in par, and in no fewer moves" (day: Date) {
  set_time_limit(120s)
  order = with_id(id_for(day)) else panic("its id wasn't recognized")
  expect solver.solve(order.sheet, order.slice, 4)?.size == 4 and order.par == 4
}

test "a day always has the same special, and the next day has another" {
  friday = with_id("special-2027-01-08") else panic("there's no special")
  expect friday.name.starts_with("Friday ") and with_id(friday.id) == friday
  expect with_id("special-2027-01-09")?.sheet != friday.sheet
}

expect with_id(each("special-2027-02-30", "special-", "2027-01-08")) is none

// People keep the addresses of specials, and scores are saved under them. So if a change fails one
// of the tests below, don't update its values. Apply the change only to dates that are still to
// come, or give its specials a new prefix.
fn puzzle_on(day: Str) -> Text {
  order = with_id("special-{day}") else panic("there's no special")
  "{order.name}: {spell_rows(order.sheet.rows)} makes {spell_row(order.slice)} in {order.par}"
}

test "an old address still gives the same puzzle" {
  expect puzzle_on("2027-01-08")
    == "Friday Strudel: d da dc d / dc db da d / d db d d makes dbcdad dbcdad dacd dacd in 4"
  expect puzzle_on("2027-01-11")
    == "Monday Strudel: d db d d / dc da d da / d db dc d makes dbdad dbdad dcad in 4"
  expect puzzle_on("2028-02-29")
    == "Tuesday Lattice: dc d dc db / d db da d / d da d d makes dcd dcd dabd dabd in 4"
  expect puzzle_on("0000-01-01")
    == "Saturday Parcel: d db d da / d db da d / dc d d dc makes dad dad dbdbdad dbdbdad in 4"
  expect puzzle_on("9999-12-31")
    == "Friday Pillow: da d d db / dc d dc da / d d db d makes dbdcd dbdcd dbad dbad in 4"
}

// A small change, as to the limits in `is_appetizing`, may alter only a few days in a year.
test "every special of 2027 is as it was first published" {
  set_time_limit(120s)
  days = Date { year: 2027, month: 1, day: 1 }.through(Date { year: 2027, month: 12, day: 31 })
  listing = days.map(day => "{id_for(day)} {puzzle_on("{day}")}").join("\n")
  expect codec.hex(sha256.sha256(listing))
    == "8b9c14fe2f416a8291eac4f889762df92c6b2e2a6afd1ef6ccb870fda021547b"
}
