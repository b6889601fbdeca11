// What can be seen and reached on a phone.
import test_tabs { BoundingBox, BrowserTab, css, open_blank_tab, wait }
import ../helpers {
  diagram, finish, follow, lay_out, moves, name_field, open_muted, par_on_card, play, radio,
  rye_link, slices, store_scores, total,
}
import ../rules/menu

with test_tabs

data Phone { tab: BrowserTab, width: F64, height: F64 }

// Buttons are larger on a touch screen.
fn open_phone(size: (Int, Int)) -> Phone {
  tab = open_blank_tab()
  tab.add_touch_screen()
  tab.resize(size.0, size.1)
  tab.store(:local, "muted", "true")
  tab.visit("/")
  Phone { tab, width: F64(size.0), height: F64(size.1) }
}

// Scrolling goes by whole pixels, so this allows for part of one.
fn is_within(inner: BoundingBox, outer: BoundingBox) -> Bool {
  outer.x - 0.6 <= inner.x
    and inner.x + inner.width <= outer.x + outer.width + 0.6
    and outer.y - 0.6 <= inner.y
    and inner.y + inner.height <= outer.y + outer.height + 0.6
}

fn Phone.window(self) -> BoundingBox {
  BoundingBox { x: 0.0, y: 0.0, width: @width, height: @height }
}

fn Phone.shows(self, target: Str) -> Bool { is_within(@tab.bounding_box(target), @window()) }

// The wheel turns at the middle of the window, where there's no list that it could scroll instead.
fn Phone.scroll_page(self, by: F64) { @tab.scroll_by(css("html"), 0.0, by) }

// Scrolls the page alone to one of a list's slices, and says whether all of that can then be seen.
fn Phone.can_reach(self, list: Str, slice: Str) -> Bool {
  @scroll_page(@tab.bounding_box(slice).y - 10.0)
  @shows(slice) and is_within(@tab.bounding_box(slice), @tab.bounding_box(list))
}

fn choice(row: Int) -> Text { css(".choice:nth-of-type({row + 1})") }

const sideways = [(844, 390), (915, 412), (932, 430)]

test "on a phone held sideways, another slice can be chosen after a refusal" {
  set_time_limit(120s)
  phone = open_phone(sideways[each(0..3)])
  tab = phone.tab
  lay_out(tab, "d d d / db dc da / d d d")
  play(tab, ["Fold over the front row"])
  finish(tab)
  for row in 0..2 { expect phone.can_reach(css(".rows"), choice(row)) }
  expect tab.has_text(css(".objection"), "The first sheet already has that slice")
  tab.tap(choice(1))
  finish(tab)
  expect diagram(tab, ".order-card") == "dbd dcd dad" and par_on_card(tab) == "Par 1"
}

test "on a phone held sideways, each of three slices can be chosen, with or without a refusal" {
  set_time_limit(120s)
  phone = open_phone(sideways[each(0..3)])
  tab = phone.tab
  lay_out(tab, "db dc d / da d dc / d d d")
  play(tab, ["Fold over the left column"])
  expect slices(tab) == "dcbd d / dad dc / d d"
  tab.type(name_field, "x".repeat(31))
  for is_refused in [false, true] {
    for row in [2, 1, 0] {
      if is_refused { finish(tab) }
      expect tab.count(css(".objection")) == if is_refused { 1 } else { 0 }
      expect phone.can_reach(css(".rows"), choice(row))
      tab.tap(choice(row))
      expect tab.is_checked(radio(row))
    }
  }
}

// Each of these is tried both ways up.
const screens = [(320, 568), (390, 664), (412, 915), (600, 960)]

fn open_any_phone() -> Phone {
  (short, long) = screens[each(0..screens.size)]
  open_phone(each((short, long), (long, short)))
}

test "on any phone, scrolling the page alone reaches every slice, however tall" {
  set_time_limit(120s)
  phone = open_any_phone()
  tab = phone.tab
  lay_out(tab, "db dc da / dc da db / da db dc")
  for _ in 0..2 {
    play(tab, ["Fold over the left column"])
    for row in 0..3 { expect phone.can_reach(css(".rows"), choice(row)) }
  }

  // The refusal comes beneath the button, which is pressed at the foot of the window.
  tab.type(name_field, "x".repeat(31))
  button = tab.bounding_box("Finish the order")
  phone.scroll_page(button.y + button.height - phone.height)
  finish(tab)
  expect phone.shows(css(".objection"))
  for row in 0..3 { expect phone.can_reach(css(".rows"), choice(row)) }

  tab.type(name_field, "")
  finish(tab)
  play(tab, ["Play it", "Fold over the left column"])
  for row in 1..=3 {
    expect phone.can_reach(css(".inside"), css(".inside li:nth-child({row})"))
  }
}

// Taps a square, which should leave the notice of a loss in sight, and every square where it was.
fn Phone.tap_and_expect_notice(self, label: Str, words: Str) {
  squares = @tab.bounding_boxes(css(".square"))
  @tab.tap(label)
  notices =
    @tab.bounding_boxes(css("p", text: "The new filling would stick to the pin, so {words}"))
  expect notices.any(notice => is_within(notice, @window()))
  expect @tab.bounding_boxes(css(".square")) == squares
  expect not notices.any(notice => squares.any(it => it.overlaps(notice)))
}

test "on a phone, the notice of dropped moves is in sight, and the square can be tapped again" {
  set_time_limit(120s)
  phone = open_phone(each((390, 664), (320, 568), (844, 390)))
  tab = phone.tab
  lay_out(tab, "db d d / d d d / d d d")
  play(tab, [
    "Fold over the left column",
    "Roll",
    "Fold over the back row",
    "Fold over the right column",
  ])
  phone.scroll_page(-2000.0)
  for (was, now) in [
    ("dough", "db"), ("butter", "dc"), ("chocolate", "da"), ("almond paste", "d"),
  ] {
    phone.tap_and_expect_notice(
      "Row A, square 3: {was}",
      "a roll and the 2 moves after it were dropped.",
    )
    expect slices(tab) == "dbd {now} / d d / d d"
      and moves(tab) == "1 move"
      and tab.is_disabled("Redo")
  }
}

test "on any phone, however it's scrolled, the notice is in sight and in nothing's way" {
  set_time_limit(120s)
  phone = open_any_phone()
  tab = phone.tab
  lay_out(tab, "db d d / dc d d / da d d")
  play(tab, ["Fold over the left column"])

  // The square is put this far down the window, or as near to that as the page scrolls.
  for (row, top) in [
    ("C", 1.0),
    ("A", 1.0),
    ("A", 90.0),
    ("A", 150.0),
    ("A", phone.height - 40.0),
  ] {
    // These make the slices taller, so the page gets shorter when they're dropped.
    play(tab, ["Roll", "Fold over the left 2 columns", "Fold over the left column"])
    expect tab.count(css("p", showing: "dropped")) == 0
    phone.scroll_page(tab.bounding_box("Row {row}, square 3: dough").y - top)
    for was in ["dough", "butter", "chocolate", "almond paste"] {
      phone.tap_and_expect_notice(
        "Row {row}, square 3: {was}",
        "a roll and the 2 moves after it were dropped.",
      )
    }

    buttons = tab.bounding_boxes(css("button"))
    for notice in tab.bounding_boxes(css("p", showing: "dropped")) {
      expect not buttons.any(it => it.overlaps(notice))
    }

    // A screen reader is given it once.
    expect tab.count(css("p:not([aria-hidden=true])", showing: "dropped")) == 1
    expect tab.count(css("[role=status], [role=alert], [aria-live]", showing: "dropped")) == 1
  }
}

fn Phone.earn_every_star(self) {
  store_scores(@tab, menu.orders.map(order => (order.id, Int(order.par))))
  expect total(@tab) == "★ 45/45"
}

// The page's padding is about 10 px. Whatever comes within half of that of the window's edge has
// spilled out of its place.
const least_margin = 5.0

// Nothing scrolls sideways or crowds the window's edge, and each control in these parts is whole,
// and clear of the others.
fn Phone.expect_to_fit(self, parts: [Str]) {
  expect not @tab.overflows_horizontally(css("html"))
  for box in @tab.bounding_boxes(css("button, a, input, .slice")) {
    expect least_margin <= box.x and box.x + box.width <= @width - least_margin
  }

  var earlier = List<BoundingBox>()
  for part in parts {
    frame = @tab.bounding_box(css(part))
    expect frame.x >= 0.0 and frame.x + frame.width <= @width
    expect not @tab.overflows_horizontally(css(part))
    for control in @tab.bounding_boxes(css("{part} :is(button, a, input)")) {
      expect is_within(control, BoundingBox { ..frame, y: control.y, height: control.height })

      // Buttons in a group may touch.
      inner = BoundingBox { ..control, x: control.x + 0.1, width: control.width - 0.2 }
      expect not earlier.any(it => it.overlaps(inner))
      earlier.push(control)
    }
  }
}

fn Phone.expect_every_screen_to_fit(self) {
  @expect_to_fit(["header", ".bench"])
  for button in ["Make an order", "5 squares long", "3 rows deep", "Roll"] {
    play(@tab, [button])
    @expect_to_fit(["header", ".layout", ".bench", ".finish"])
  }

  for button in ["Finish the order", "Order book", "How to play"] {
    play(@tab, [button])
    @expect_to_fit(["dialog"])
    @tab.click("Close")
  }
}

test "every screen fits a small phone, with no stars or with all of them" {
  set_time_limit(120s)
  phone = open_phone(each((320, 568), (360, 740)))
  if each(false, true) { phone.earn_every_star() }
  phone.expect_every_screen_to_fit()
}

// With no touch screen, the buttons have other sizes.
test "the page fits a narrow window, with a sheet that fills the bench" {
  set_time_limit(120s)
  tab = open_muted("/")
  tab.resize(340, 700)
  play(tab, ["Fold over the right 3 columns", "Roll", "Roll"])
  Phone { tab, width: 340.0, height: 700.0 }.expect_to_fit(["header", ".bench"])
}

test "an order can be made by touch on a phone, and every screen fits" {
  set_time_limit(120s)
  phone = open_phone((390, 800))
  tab = phone.tab
  tab.store(:local, "muted", "false")
  tab.set_frame_rate(10)
  for target in [
    "Make an order",
    "5 squares long",
    "3 rows deep",
    "Row C, square 1: dough",
    "Fold over the left 2 columns",
    "Roll",
    "Roll",
    radio(2),
  ] {
    tab.tap(target)
    wait(1300ms)
    phone.expect_to_fit(["header", ".layout", ".bench", ".finish"])
  }

  tab.type(name_field, "W".repeat(30))
  for (target, part) in [
    ("Finish the order", "dialog"), ("Play it", ".bench"), ("Order book", "dialog"),
  ] {
    tab.tap(target)
    wait(1s)
    phone.expect_to_fit([part])
  }

  expect diagram(tab, ".home-made") == "d d d d dbd dbd dbd dbd d d d d"
}

// These include both sides of each width at which the styles change.
const widths = [
  320, 333, 347, 360, 375, 384, 385, 390, 430, 480, 481, 640, 767, 768, 832, 833, 896, 897,
]

test "at any width from 320 px, every screen fits, with each button whole" {
  set_time_limit(300s)
  page: List<Text> = ["header", ".bench"]
  (address, buttons, parts) = each<(Text, List<Text>, List<Text>)>(
    ("/", [], page),
    ("/", ["Fold over the right 3 columns", "Roll", "Roll"], page),
    ("/", ["Bake", "Skip"], page),
    ("/", ["Fold over the right 3 columns", "Bake", "Skip"], page),
    ("/?kitchen", ["5 squares long", "3 rows deep"], page + [".layout", ".finish"]),
    ("/?kitchen", ["Roll", "Finish the order", "Copy link"], ["dialog"]),
    (rye_link, ["Order book"], ["dialog"]),
    ("/", ["How to play"], ["dialog"]),
    ("/?sheet=d", [], ["header", ".notice"]),
  )
  phone = open_phone((320, 568))
  phone.earn_every_star()
  follow(phone.tab, address)
  for button in buttons { play(phone.tab, [button]) }
  for width in widths {
    phone.tab.resize(width, 568)
    Phone { ..phone, width: F64(width) }.expect_to_fit(parts)
  }
}
