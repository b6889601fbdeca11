import ../scene/camera { Camera }
import ../scene/easing { phase }
import ../scene/motion { Motion }
import ../scene/space { Vector }

const radius = 0.33

pub view RollingPin(motion: Motion, camera: Camera) {
  live back = motion.pin_place() + Vector { z: radius }
  live depth = F64(motion.before.depth())

  // A line along the pin, which overhangs the sheet by this much at each end.
  fn shaft(overhang: F64) -> Text {
    from = camera.project(@back - Vector { y: overhang })
    to = camera.project(@back + Vector { y: @depth + overhang })
    "M{from.x} {from.y}L{to.x} {to.y}"
  }

  <g class="rolling-pin" stroke-linecap="round" opacity={phase(motion.progress, 1.0, 0.88)}>
    <path d={shaft(1.4)} stroke="#8a552a" stroke-width={camera.scale * radius * 0.8}/>
    <path d={shaft(0.2)} stroke="#b9824a" stroke-width={camera.scale * radius * 2.0}/>
    <path d={shaft(0.2)} stroke="#d3a168" stroke-width={camera.scale * radius * 1.4}/>
    <path d={shaft(0.1)} stroke="#e8c08b" stroke-width={camera.scale * radius * 0.4}/>
  </g>
}
