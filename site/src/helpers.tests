// Steps and questions that the page tests share.
import test_tabs { BrowserTab, css }

// Reads a slice diagram back from what's drawn, in the form "dbd dcd".
pub fn diagram(tab: BrowserTab, within: Str) -> Text {
  var stacks = List<Text>()
  for x in 1..=tab.count(css("{within} .column")) {
    layers = "{within} .column:nth-child({x}) .layer"
    var letters = ""
    for z in 1..=tab.count(css(layers)) {
      classes = tab.attribute(css("{layers}:nth-child({z})"), "class") else ""
      kind = ["dough", "butter", "chocolate", "almond"].first_where(it => classes.contains(it))
      letters.add((kind else "?").first_bytes(1))
    }

    stacks.push(letters)
  }

  stacks.join(" ")
}

// Reads back every slice of the pastry, with "/" between them.
pub fn inside(tab: BrowserTab) -> Text {
  count = tab.count(css(".inside li"))
  List.filled_by(count, y => diagram(tab, ".inside li:nth-child({y + 1})")).join(" / ")
}
