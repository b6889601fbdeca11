// The orders in the order book, from the easiest to the hardest.
import ./layers { Row, row_of }
import ./sheet { Sheet, sheet_of }
import ./way { Way }

pub data Order {
  // Addresses and saved scores use the id, so it mustn't change.
  key id: Text,
  name: Text,
  customer: Text,
  wish: Text,
  sheet: Sheet,
  slice: Row,
  // The fewest moves in which it can be done.
  par: Size,
  tip: Text = "Make one row, sliced from left to right, match the order card. Then bake it.",
  // This is kept if it was found as the order was opened.
  way: Way? = none,
}

pub const orders: List<Order> = [
  Order {
    id: "turnover",
    name: "Three-Way Turnover",
    customer: "Odile",
    wish: "I can never choose, so a little of everything, all tucked in.",
    sheet: sheet_of("db dc da d d d / db dc da d d d / db dc da d d d"),
    slice: row_of("dbd dcd dad"),
    par: 1,
    tip: "Make a slice that matches the order card. Drag one half of the sheet over the other, or press an arrow.",
  },
  Order {
    id: "finger",
    name: "Almond Finger",
    customer: "Bastien",
    wish: "Almond, chocolate, almond. No butter, on my doctor's orders.",
    sheet: sheet_of("d d d d / da dc da db / d d d d"),
    slice: row_of("dad dcd dad"),
    par: 2,
    tip: "A slice has to be exactly as long as the order. Choose Trim to cut off what's spare.",
  },
  Order {
    id: "baton",
    name: "Sharing Baton",
    customer: "The Petit twins",
    wish: "Long enough for two, and it has to be fair.",
    sheet: sheet_of("d d d / dc da dc"),
    slice: row_of("dcd dcd dad dad dcd dcd"),
    par: 2,
    tip: "Rolling makes every stack twice as long, but you have to cover the fillings first.",
  },
  Order {
    id: "letter",
    name: "Love Letter",
    customer: "Anouk",
    wish: "Almond underneath and butter above, as she used to make it.",
    sheet: sheet_of("db d db / d dc d / da d da"),
    slice: row_of("dadbd dcd dadbd"),
    par: 2,
    tip: "A fold turns what it lifts upside down, so it matters which side goes over.",
  },
  Order {
    id: "kiss",
    name: "Chocolate Kiss",
    customer: "Remy",
    wish: "One bite, with the chocolate lying right on the almond.",
    sheet: sheet_of("da dc d / da dc d"),
    slice: row_of("dacd"),
    par: 2,
    tip: "A long flap can reach past the far edge. It lands on the bench, filling side down.",
  },
  Order {
    id: "odd-couple",
    name: "Odd Couple",
    customer: "Mr and Mrs Roux",
    wish: "He wants nothing but butter. I want anything else.",
    sheet: sheet_of("dc d d da / d db d d / d d db d"),
    slice: row_of("dbdbd dcdad"),
    par: 3,
    tip: "Touching layers of one kind count as one, so spare dough can be folded out of sight.",
  },
  Order {
    id: "plait",
    name: "Lopsided Plait",
    customer: "Margot",
    wish: "Only a nibble of chocolate, please, right at one end.",
    sheet: sheet_of("d dc d da / d d db d"),
    slice: row_of("dcd dbd dbd dad dad"),
    par: 3,
    tip: "A cut has two faces, so a slice may match the order from either end.",
  },
  Order {
    id: "bow-tie",
    name: "Bow Tie",
    customer: "Maestro Lucien",
    wish: "Two rich wings, and a neat almond knot.",
    sheet: sheet_of("dc d da d dc / d db d db d / d d d d d"),
    slice: row_of("dbdcd dad dbdcd"),
    par: 3,
  },
  Order {
    id: "bear-claw",
    name: "Bear Claw",
    customer: "Ursula",
    wish: "Mostly almond, with a surprise at each end.",
    sheet: sheet_of("db d dc / d da d / d d d"),
    slice: row_of("dbd dad dad dcd"),
    par: 4,
  },
  Order {
    id: "croissant",
    name: "Proper Croissant",
    customer: "Inspector Girard",
    wish: "Four leaves of butter from two pats. I shall be counting.",
    sheet: sheet_of("d db / d db"),
    slice: row_of("dbdbdbdbd dbdbdbdbd"),
    par: 5,
  },
  Order {
    id: "bridge",
    name: "Pont Neuf",
    customer: "Captain Noor",
    wish: "Two stout banks, and a river of butter between them.",
    sheet: sheet_of("da d d dc / d db d d / dc d d da"),
    slice: row_of("dcdad dcdad dbd dbd dcdad dcdad"),
    par: 4,
  },
  Order {
    id: "quilt",
    name: "Patchwork Quilt",
    customer: "Grand-mère Iris",
    wish: "Use up the scraps, dear, but don't skimp on the chocolate.",
    sheet: sheet_of("dc d db d / d da d dc / db d dc d / d dc d da"),
    slice: row_of("dadbd dcdcd dcdcd"),
    par: 4,
  },
  Order {
    id: "bookends",
    name: "Bookends",
    customer: "Professor Adeyemi",
    wish: "A dark beginning, a tender middle and a dark end.",
    sheet: sheet_of("d dc d d db / da d d dc d / d d db d d"),
    slice: row_of("dcdcd dadbd dadbd dcdcd"),
    par: 4,
  },
  Order {
    id: "sunset",
    name: "Sunset Slice",
    customer: "Vincent",
    wish: "Let the gold fade to almond, by way of dusk.",
    sheet: sheet_of("dc db d / d d da / db d d"),
    slice: row_of("dbdbd dbdcd dbdcd dadcd dadcd dadad"),
    par: 5,
  },
  Order {
    id: "opera",
    name: "Grand Opéra",
    customer: "Madame Céleste",
    wish: "They tell me that it can't be made from six squares.",
    sheet: sheet_of("dc d d / d db da"),
    slice: row_of("dbdbd dbdbd dbdcd dbdcd dbdcd dbdcd dadcd dadcd"),
    par: 6,
  },
]
