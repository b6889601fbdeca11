import test_tabs { BrowserTab, css, open_blank_tab, open_tab }
import ../helpers { advice_of, first_sheet, inside, moves }

with test_tabs

// Where the middle of a square is, in the middle row of the first order's sheet. These are
// fractions of the picture, measured from a screenshot.
fn middle_of(tab: BrowserTab, x: Int) -> (F64, F64) {
  box = tab.bounding_box(css(".picture"))
  (box.width * (0.19 + 0.113 * F64(x)), box.height * 0.455)
}

fn point_at(tab: BrowserTab, x: Int) {
  (left, top) = middle_of(tab, x)
  tab.point_at(css(".picture"), left, top)
}

fn begin_drag(tab: BrowserTab, from: Int, to: Int) {
  point_at(tab, from)
  tab.pointer_down()
  point_at(tab, to)
}

test "dragging one end onto the other folds the sheet in half" {
  set_time_limit(120s)
  tab = open_tab("/")
  begin_drag(tab, 5, 0)
  expect advice_of(tab) == "Fold over the right 3 columns" and moves(tab) == "0 moves"
  tab.pointer_up()
  expect inside(tab) == "dbd dcd dad / dbd dcd dad / dbd dcd dad" and moves(tab) == "1 move"
}

test "with the knife, dragging pulls a part off" {
  set_time_limit(120s)
  tab = open_tab("/")
  tab.click("Trim")
  begin_drag(tab, 2, 3)
  tab.pointer_up()
  expect inside(tab) == "db dc / db dc / db dc"
}

test "a drag is called off by going back, or by Escape" {
  set_time_limit(120s)
  tab = open_tab("/")
  begin_drag(tab, 5, 0)
  if each(true, false) { point_at(tab, 5) } else { tab.press("escape") }
  tab.pointer_up()
  expect inside(tab) == first_sheet and moves(tab) == "0 moves"
}

test "a second finger doesn't disturb a drag, and a touch that's canceled does nothing" {
  set_time_limit(120s)
  tab = open_blank_tab()
  tab.add_touch_screen()
  tab.visit("/")
  picture = css(".picture")
  ((first, y), (second, _), (last, _)) = (middle_of(tab, 0), middle_of(tab, 1), middle_of(tab, 5))

  tab.finger_down(picture, first, y)
  tab.finger_move(picture, second, y)
  tab.cancel_touch()
  expect moves(tab) == "0 moves" and not advice_of(tab).contains("Fold over")

  tab.finger_down(picture, first, y)
  tab.finger_move(picture, second, y)
  tab.finger_down(picture, last, y, finger: 2)
  tab.finger_move(picture, last - 5.0, y, finger: 2)
  tab.finger_up(finger: 2)
  expect moves(tab) == "0 moves" and advice_of(tab).contains("Fold over")
  tab.finger_up()
  expect inside(tab).starts_with("dcbd da d d d /")
}
