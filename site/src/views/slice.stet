// A diagram of a slice, as the customer would see it.
import icons { Icon }
import ../rules/layers { Layer, Stack, merged }

pub fn describe(stacks: [Stack]) -> Text {
  stacks.map(stack => merged(stack).map(layer => "{layer.label}").join(", ")).join("; ")
}

// `marks` says which stacks are as ordered, if that's to be shown.
pub view SliceDiagram(stacks: [Stack], marks: [Bool] = []) {
  <div class="slice" role="img" aria-label="From the bottom up: {describe(stacks)}">
    for x, stack in stacks key x {
      <div class="column">
        <div class="layers">
          for z, layer in merged(stack) key z { <span class="layer {layer.name}"></span> }
        </div>
        if marks.get(x) is some(is_right) {
          <span class="mark" class.right={is_right}>
            <Icon name={if is_right { icons.check } else { icons.x }}/>
          </span>
        }
      </div>
    }
  </div>
}

// A layer as it looks from above.
pub view Pat(layer: Layer) { <span class="pat {layer.name}"></span> }

pub view Legend() {
  <ul class="legend" aria-label="Key">
    for layer in Layer.all {
      <li><span class="swatch {layer.name}"></span>{layer.label}</li>
    }
  </ul>
}
