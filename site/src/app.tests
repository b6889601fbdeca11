import test_tabs { css, open_tab }
import ./helpers { bake, diagram, inside, on_bench, play }

with test_tabs

test "the first screen shows the first order, and what's inside its sheet" {
  tab = open_tab("/")
  expect tab.texts(css(".order-card h2")) == ["Three-Way Turnover"]
  expect tab.texts(css(".order-card .par")) == ["Par 1"]
  expect diagram(tab, ".order-card") == "dbd dcd dad"
  expect inside(tab) == "db dc da d d d / db dc da d d d / db dc da d d d"
  expect on_bench(tab) == "db dc da d d d db dc da d d d db dc da d d d"
  expect tab.texts(css(".summary")) == ["3 too long", "3 too long", "3 too long"]
}

test "the sound stays off once it's turned off" {
  tab = open_tab("/")
  expect tab.attribute("Sound", "aria-pressed") == "true"
  tab.click("Sound")
  tab.reload()
  expect tab.attribute("Sound", "aria-pressed") == "false"
}

test "every kind of move can be made with the sound on" {
  set_time_limit(120s)
  tab = open_tab("/?order=plait")
  play(tab, ["Roll", "Fold over the back row", "Roll", "Trim", "Trim off the left 3 columns"])
  bake(tab)
  expect tab.is_visible("The perfect pastry!")
}
