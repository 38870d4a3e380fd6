// Blocks as a camera sees them.
import ../rules/camera { Block, Camera, Face }

pub view Faces(faces: [Face]) {
  for at, face in faces key at {
    points = face.corners.map(dot => "{dot.x.to_fixed(1)},{dot.y.to_fixed(1)}").join(" ")
    <polygon class="face" points={points}/>
    <polygon class="shade" points={points} opacity={face.shade * 0.3}/>
  }
}

// The label goes on whichever face shows most.
pub view BlockShape(block: Block, camera: Camera, label: Str = "", size: F64 = 0.0, ...g) {
  faces = camera.faces(block)
  <g ...>
    <Faces faces={faces}/>
    if not label.is_empty()
        and faces.max_by(face => face.area.to_int_clamped(0, 1 << 40)) is some(face) {
      <text class="caption" x={face.middle.x} y={face.middle.y} font-size={size}>{label}</text>
    }
  </g>
}
