// Blocks as a camera sees them.
import ../rules/camera { Block, Camera, Dot, Face, Vector }
import ../rules/cushion { Letter, letter_text }
import ./cushion_drawing { cloth }

fn points_of(corners: [Dot]) -> Text {
  corners.map(dot => "{dot.x.to_fixed(1)},{dot.y.to_fixed(1)}").join(" ")
}

pub view Faces(faces: [Face]) {
  for at, face in faces key at {
    <polygon class="face" points={points_of(face.corners)}/>
    <polygon class="shade" points={points_of(face.corners)} opacity={face.shade * 0.3}/>
  }
}

pub view BlockShape(block: Block, camera: Camera, ...g) {
  <g ...><Faces faces={camera.faces(block)}/></g>
}

// A block with stitching round its broad face. Its letter is toward one end of that, where a back
// cushion is less likely to hide it.
pub view CushionBlock(block: Block, camera: Camera, letter: Letter, size: F64) {
  faces = camera.faces(block)
  inner = Vector {
    ..block.size,
    x: max(block.size.x - size, 1.0),
    y: max(block.size.y - size, 1.0),
  }

  broad = camera.faces(Block { ..block, size: inner })[2]
  (end_x, end_y) = (
    (broad.corners[2].x + broad.corners[3].x) / 2.0,
    (broad.corners[2].y + broad.corners[3].y) / 2.0,
  )

  <g class="cloth-{cloth(letter)}">
    <Faces faces={faces}/>
    <polygon class="stitching" points={points_of(broad.corners)}/>
    <text
      class="caption"
      x={0.3 * broad.middle.x + 0.7 * end_x}
      y={0.3 * broad.middle.y + 0.7 * end_y}
      font-size={size}
    >
      {letter_text(letter)}
    </text>
  </g>
}
