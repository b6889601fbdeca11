import random { Rng }
import ./layers
import ./sheet
import ./special
import ./plain { pastry_of }

pub const rye = Link {
  sheet: "db-dc-da_d-d-d_d-d-d",
  slice: "dbd-dbd-dcd-dcd-dad-dad",
  name: "Zoë's <b>Rye</b> & Fig #1?",
}

pub const hardest = Link {
  sheet: "da-da-da-db-dc_db-da-da-da-db_da-db-db-da-db",
  slice: "dadabd-dadabd-dad-dad-dabdcbd-dabdcbd",
  name: "Hardest",
}

pub fn order_of(link: Link) -> Order? {
  design = try link.design()
  design.puzzle.solve()?.order(design.name)
}

fn id_of(link: Link) -> Text { link.design()?.puzzle.id() else panic("not a design") }

test "par is the fewest moves possible" {
  set_time_limit(120s)
  (link, par) = each(
    (rye, 2),
    (Link { ..rye, slice: "dbd-dbd-dcd-dcd-dad" }, 3),
    (Link { ..rye, sheet: "db-d-dc_d-da-d", slice: "dbd-dad-dcd" }, 1),
    (hardest, 5),
  )
  expect order_of(link)?.par == par
}

test "a link that the kitchen couldn't have made has no order" {
  set_time_limit(120s)
  link = each(
    Link { ..rye, sheet: "d-d-d_d-d-d_d-d-d" },
    Link { ..rye, sheet: "db-dc-da-d-d-d_d-d-d-d-d-d" },
    Link { ..rye, sheet: "db_d", slice: "dbd" },
    Link { ..rye, sheet: "db-d", slice: "dbd" },
    Link { ..rye, sheet: "db-dc-da_d-d-d_d-d-d_d-d-d" },
    Link { ..rye, sheet: "db-dc-da_d-d-d_d-d" },
    Link { ..rye, sheet: "db-dc-da_d-d-d_d-d-{each("", "b", "dd", "dbd", "dbc", "x", "é")}" },
    Link { ..rye, sheet: "" },
    Link { ..rye, slice: each("", "dbd--dad", "db-dc-da", "da-dc-db", "d-d-d", "db".repeat(9999)) },
    Link { ..rye, name: each("x".repeat(31), "two\nlines") },
    // This is Grand Opéra, whose par is 6.
    Link {
      ..rye,
      sheet: "dc-d-d_d-db-da",
      slice: "dbdbd-dbdbd-dbdcd-dbdcd-dbdcd-dbdcd-dadcd-dadcd",
    },
  )
  expect order_of(link) is none
}

test "a name is kept as typed, and is counted as a reader would" {
  typed = each(rye.name, "  spaced   out ", "x".repeat(30), "👩‍🍳".repeat(30), "e\u{308}".repeat(30))
  expect read_name(typed) == :given(typed)
}

expect read_name("🥐".repeat(31)) is none

test "a name of only spaces is blank, and a link with one is for a Home-Made Pastry" {
  name = each("", "   ", "\u{a0}\u{3000}")
  expect read_name(name) == :blank and Link { ..rye, name }.design()?.name == "Home-Made Pastry"
}

test "a published link keeps its puzzle and its id" {
  order = order_of(rye) else panic("there's no order")
  expect order.sheet == sheet.sheet_of("db dc da / d d d / d d d")
  expect order.slice == layers.row_of("dbd dbd dcd dcd dad dad") and order.name == rye.name
  expect order.id == "home-made:db-dc-da_d-d-d_d-d-d:dad-dad-dcd-dcd-dbd-dbd"
}

test "a puzzle is its first sheet and its slice, from either end, whatever its name" {
  for slice in ["dad-dad-dcd-dcd-dbd-dbd", "ddbbd-dbd-dcd-dcd-dad-dad"] {
    expect id_of(Link { ..rye, slice, name: "Again" }) == id_of(rye)
  }

  expect id_of(Link { ..rye, sheet: "da-dc-db_d-d-d_d-d-d" }) != id_of(rye)
  expect id_of(Link { ..rye, sheet: "db-dc-da_d-d-d" }) != id_of(rye)
  expect id_of(Link { ..rye, slice: "dbcd" }) != id_of(Link { ..rye, slice: "dcbd" })
}

fn random_sheet(edit rng: Rng) -> Text {
  (length, depth) = (2 + rng.below(4), 2 + rng.below(2))
  squares = ["d", "d", "d", "db", "dc", "da"]
  List
    .filled_by(depth, _ => List.filled_by(length, _ => "{squares[rng.below(6)]}").join(" "))
    .join(" / ")
}

test "the plain version of the game agrees with the par of what it makes" {
  set_time_limit(120s)
  var rng = random.new(each(0..60))
  start = random_sheet(edit rng)
  var pastry = pastry_of(start)
  for _ in 0..=rng.below(5) { pastry = rng.choice(pastry.choices())?.makes else pastry }
  slice =
    rng.choice(pastry.inside().split('/').list().map(it => "{it.trim()}")) else panic("no row")
  link = Link {
    sheet: start.replace(" / ", "_").replace(" ", "-"),
    slice: slice.replace(" ", "-"),
    name: "Trial",
  }

  expect link.design()?.link() == link
  expect (order_of(link)?.par else 0) == pastry_of(start).fewest_moves(slice, 5)
}

test "no order in the book, and no special, has a home-made order's id" {
  expect menu.orders.all(order => not order.id.starts_with("home-made:"))
  expect special.with_id(id_of(rye)) is none
}
