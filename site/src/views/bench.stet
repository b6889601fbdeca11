// The workbench, with the pastry on it.
import ../rules/sheet { Sheet }
import ../scene/camera { picture_height, picture_width }
import ../scene/scene
import ../scene/space { Vector }
import ../state/game
import ./inside { row_name }
import ./pastry { Pastry }

pub view Bench() {
  <section class="bench" aria-label="Workbench">
    <div class="worktop">
      <div class="stage"><Picture/></div>
    </div>
  </section>
}

view Picture() {
  <svg
    class="picture"
    viewBox="0 0 {picture_width} {picture_height}"
    role="img"
    aria-label="The sheet, {game.sheet.length()} long and {game.sheet.depth()} deep"
  >
    <Pastry scene={scene.at_rest(game.sheet)}/>
    <RowNames sheet={game.sheet}/>
  </svg>
}

view RowNames(sheet: Sheet) {
  for y in 0..sheet.depth() {
    top = Vector { y: F64(y) + 0.5, z: scene.height_of(sheet) }
    place = scene.camera_for(sheet).project(top)
    <text class="row-name" x={place.x - 28.0} y={place.y}>"{row_name(y)}"</text>
  }
}
