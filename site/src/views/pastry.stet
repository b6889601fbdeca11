// The raw pastry on the bench.
import ../rules/layers { Layer }
import ../scene/block { Face }
import ../scene/scene { Scene }

pub view Pastry(scene: Scene) {
  <g class="shadow" transform="translate(5 8)">
    for i, block in scene.blocks key i {
      <rect width="1" height="1" opacity={block.opacity} transform={block.shadow(scene.camera)}/>
    }
  </g>
  <g class="blocks">
    for i, block in scene.blocks key i {
      <g class="block" opacity={block.opacity}>
        for j, face in block.faces(scene.camera) key j { <BlockFace face={face}/> }
      </g>
    }
  </g>
}

view BlockFace(face: Face) {
  <g transform={face.transform}>
    match face.surface {
      :flat(layer) => {
        <rect class="flat {layer.name}" width="1" height="1"/>
        <Texture layer={layer}/>
        <rect class="shade" width="1" height="1" opacity={face.shade}/>
      }
      :edge(stack) => {
        for z, layer in stack key z {
          <rect class="band {layer.name}" y={z} width="1" height="1"/>
        }
        <rect class="shade" width="1" height={stack.size} opacity={face.shade}/>
      }
    }
  </g>
}

view Texture(layer: Layer) {
  match layer {
    :dough => <path class="flour" d="M.2 .3h.02M.68 .18h.05M.46 .58h.01M.8 .74h.02M.24 .8h.04"/>
    :butter => <path
      class="gloss"
      d="M.16 .3q.17-.14.34 0t.34 0M.16 .52q.17-.14.34 0t.34 0M.16 .74q.17-.14.34 0t.34 0"
    />
    :chocolate => <path
      class="squares"
      d="M.1 .1h.34v.34H.1zM.56 .1H.9v.34H.56zM.1 .56h.34V.9H.1zM.56 .56H.9V.9H.56z"
    />
    :almond => <path
      class="flakes"
      d="M.14 .5C.04 .2.3 .1.56 .12C.56 .4.4 .66.14 .5zM.84 .46C.98 .76.7 .9.42 .88C.44 .6.6 .34.84 .46z"
    />
  }
}
