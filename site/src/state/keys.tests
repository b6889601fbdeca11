import test_tabs { css, wait }
import ../helpers { advice_of, inside, open_muted, play }

with test_tabs

test "an order can be filled from the keyboard" {
  tab = open_muted("/?order=baton")
  tab.set_frame_rate(10)
  tab.press_in("Fold over the back row", "enter")
  wait(2s)
  tab.press("r")
  tab.press("ctrl+z")
  expect inside(tab) == "dcd dad dcd"
  tab.press("ctrl+shift+z")
  tab.press("b")
  tab.press("enter")
  expect tab.is_visible("The perfect pastry!") and tab.is_focused("Next order")
}

test "keys choose each tool, and ask for a hint" {
  tab = open_muted("/?order=baton")
  tab.press_in("Roll", "t")
  expect tab.attribute("Trim", "aria-pressed") == "true"
  tab.press("f")
  expect tab.attribute("Fold", "aria-pressed") == "true"
  tab.press("h")
  expect advice_of(tab) == "Fold over the back row. You can finish in 2 moves."
}

test "the keys leave the sheet alone while it bakes, or while the help is open" {
  tab = open_muted("/?order=baton")
  play(tab, ["Fold over the back row", each("Bake", "How to play")])
  tab.press(each("r", "ctrl+z"))
  if tab.count(css("dialog")) == 1 { tab.click("Close") }
  expect inside(tab) == "dcd dad dcd"
}
