// The picture of the finale.
import ../rules/layers { Stack }
import ../scene/baking { Baking, Half, Rib }
import ../scene/camera { picture_height, picture_width }
import ../scene/easing { mix, phase }
import ../scene/loaf { Loaf }
import ./slice

pub view BakedPastry(stacks: [Stack], progress: F64) {
  live stage = Baking.at(progress)
  live pastry = Loaf(stacks)

  <svg
    class="baked"
    viewBox="0 0 {picture_width} {picture_height}"
    role="img"
    aria-label="The baked pastry, from the bottom up: {slice.describe(stacks)}"
  >
    <defs>
      <path id="outline" d={@pastry.outline()}/>
      <linearGradient id="browning" x2="0" y2="1">
        <stop offset="0.1" stop-color="#ffd58a" stop-opacity="0"/>
        <stop offset="0.6" stop-color="#ffd58a" stop-opacity="0.3"/>
        <stop offset="1" stop-color="#5c2508" stop-opacity="0.3"/>
      </linearGradient>
      <radialGradient id="soft-shadow">
        <stop offset="0.55" stop-color="#6b4a26" stop-opacity="0.4"/>
        <stop offset="1" stop-color="#6b4a26" stop-opacity="0"/>
      </radialGradient>
    </defs>
    <Plate/>
    <ellipse
      cx="400"
      cy="376"
      rx={@pastry.length() * mix(0.95, 1.12, @stage.open)}
      ry={mix(98.0, 58.0, @stage.open)}
      fill="url(#soft-shadow)"
    />
    <PastryHalf pastry={@pastry} stage={@stage} half={:back}/>
    if 0.0 < @stage.cut < 1.0 { <Knife pastry={@pastry} stage={@stage}/> }
    <PastryHalf pastry={@pastry} stage={@stage} half={:front}/>
    if @stage.open == 1.0 {
      <g class="steam">
        for x in [250, 400, 550] { <path d="M{x} 160q-22-25 0-50t0-50"/> }
      </g>
    }
  </svg>
}

view Plate() {
  <g transform="translate(400 375)">
    <ellipse cy="16" rx="388" ry="112" fill="#0d2429" opacity="0.35"/>
    <ellipse cy="7" rx="384" ry="110" fill="#cfc6b8"/>
    <ellipse rx="386" ry="110" fill="#fffdf7"/>
    <ellipse class="rim" rx="366" ry="101"/>
    <ellipse cy="2" rx="338" ry="86" fill="#ece5d8"/>
  </g>
}

view PastryHalf(pastry: Loaf, stage: Baking, half: Half) {
  <g class="half {half.name}">
    for rib in stage.ribs(half, pastry.length()) {
      <Crust pastry={pastry} rib={rib} rise={stage.rise}/>
    }
    if stage.shows_face(half) and stage.cut > 0.0 {
      <g transform={stage.plane(half, pastry.length(), 0.0)}><CutFace pastry={pastry}/></g>
    }
  </g>
}

// The ridges brown more than the grooves do.
view Crust(pastry: Loaf, rib: Rib, rise: F64) {
  live hue = mix(41.0, 38.0 - 11.0 * rib.bulge, rise)
  live lightness = mix(86.0 - 14.0 * rib.depth, 63.0 - 19.0 * rib.bulge - 4.0 * rib.depth, rise)

  // Steps of the golden ratio scatter the sugar evenly, with no pattern that shows.
  live sugar =
    pastry.point(pastry.length() * mix(0.12, 0.88, (F64(rib.number) * 0.618).floor_mod(1.0)), 1.0)

  <g transform={rib.transform}>
    <use href="#outline" fill="hsl({@hue} 72% {@lightness}%)"/>
    <use href="#outline" fill="url(#browning)"/>
    <ellipse class="sugar" cx={@sugar.x} cy={@sugar.y - 2.0} rx="4" ry="3"/>
  </g>
}

view CutFace(pastry: Loaf) {
  <use class="crumb" href="#outline"/>
  for leaf in 1..14 {
    <path
      class="leaf"
      d={pastry.contour(F64(leaf) / 14.0, 0.015, 0.985)}
      stroke-dashoffset={leaf * 53}
    />
  }
  <g>
    for i, seam in pastry.seams() key i {
      <g class="seam {seam.filling.name}">
        <path d={pastry.seam_outline(seam)}/>
        <path class="glint" d={pastry.seam_glint(seam)}/>
      </g>
    }
  </g>
}

view Knife(pastry: Loaf, stage: Baking) {
  live heel = pastry.length() + 20.0

  <g
    transform={stage.plane(:back, pastry.length(), 0.0)}
    opacity={min(phase(stage.cut, 0.0, 0.1), phase(stage.cut, 1.0, 0.95))}
  >
    <g transform="translate(0 {mix(-260.0, 0.0, stage.cut)})">
      <path d="M-60-58H{@heel}V0H50Q-30-4-60-58Z" fill="#dde5ea" stroke="#9aa9b3" stroke-width="2"/>
      <rect x={@heel} y="-60" width="120" height="32" rx="12" fill="#43281a"/>
    </g>
  </g>
}
