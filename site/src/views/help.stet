// The rules, each with a picture.
import icons { Icon }
import widgets/shortcuts
import ../rules/home_made { max_moves }
import ../rules/layers { row_of }
import ../rules/sheet { bench_length, max_rolls }
import ../state/keys
import ./panel { Panel }
import ./slice { SliceDiagram }

pub view Help(on.close) {
  <Panel title="How to play" on.close={on.close()}>
    <p>
      "Work the sheet until a slice through it shows exactly the layers on the order card. "
      "A slice is one lettered row, cut from left to right. A cut from back to front doesn't count."
    </p>
    <Rule name="Fold" before="db dc d" after="dcbd d">
      "Drag one side over the other, or press an arrow beside a line. The layers that you lift land upside down."
    </Rule>
    <Rule name="Roll" before="dcd" after="dcd dcd">
      "Every stack becomes twice as long. No filling may lie on top. The dough stands {max_rolls} rolls, and the bench holds {bench_length} squares."
    </Rule>
    <Rule name="Trim" before="dad dbd d" after="dad dbd">
      "Pull away the part that you don't want, or press the arrow that points to it."
    </Rule>
    <p>
      <b>"Then bake it. "</b>
      "Touching layers of one kind count as one, and a slice may match from either end. "
      "Par is the fewest moves possible, and earns three stars. Up to two more earn two."
    </p>
    <p>
      <b>"The test kitchen. "</b>
      "Press “Make an order”, the chef's hat, to invent your own. Lay out a first sheet, make up to {max_moves} moves, and choose a row as the slice. "
      "The chef works out par, and you get a link to send to a friend. "
      "Home-made orders are listed at the end of the order book, and don't count toward its stars."
    </p>
    <div class="wide-only"><shortcuts.Sheet class="keys" commands={keys.commands}/></div>
  </Panel>
}

view Rule(name: Str, before: Str, after: Str, children: view()) {
  <div class="rule">
    <p><b>"{name}. "</b>children()</p>
    <div class="example">
      <SliceDiagram stacks={row_of(before)}/>
      <Icon name={icons.arrow_right}/>
      <SliceDiagram stacks={row_of(after)}/>
    </div>
  </div>
}
