// The picture of the van as it's made up for the night.
import ../rules/camera { Block, Camera, Vector }
import ../rules/scene { Prop, Scene }
import ../state/session
import ./blocks { BlockShape, CushionBlock, Faces }

pub view EveningScene(scene: Scene, progress: F64, camera: Camera) {
  live limits = scene.limits()
  live view_box = camera.view_box(@limits)
  live props = scene.props(progress)

  van = session.plan.van
  size = F64(van.length) / 34.0

  <svg
    class="scene"
    viewBox={@view_box}
    role="img"
    aria-label="The van as the steps so far leave it"
  >
    <BlockShape block={scene.floor()} camera={camera} class="deck"/>
    <g class="lining"><Faces faces={camera.faces(scene.cabin(), inside: true)[..2]}/></g>
    <Sign
      at={Vector { x: -2.5 * size, y: F64(van.width) / 2.0, z: 0.0 }}
      camera={camera}
      size={size}
    >
      "Front"
    </Sign>
    for at, locker in session.plan.lockers key at {
      room = Block.of(scene.locker(at))
      <g class="walls"><Faces faces={camera.faces(room, inside: true)}/></g>
      <Sign
        at={Vector { ..room.middle, y: room.middle.y + room.size.y / 2.0 + 3.0 * size, z: 0.0 }}
        camera={camera}
        size={size}
      >
        {locker.title()}
      </Sign>
    }
    for turn, at in camera.painting_order(@props.map(it => it.block.bounds())) key turn {
      <PropShape prop={@props[at]} camera={camera} size={size}/>
    }
  </svg>
}

view PropShape(prop: Prop, camera: Camera, size: F64) {
  if prop.look is :cushion(letter) {
    <CushionBlock block={prop.block} camera={camera} letter={letter} size={size}/>
  } else {
    <BlockShape
      block={prop.block}
      camera={camera}
      class={if prop.look is :cupboard { "unit" } else { "timber" }}
      opacity={prop.opacity}
    />
  }
}

view Sign(at: Vector, camera: Camera, size: F64, children: view()) {
  dot = camera.project(at)

  <text class="caption sign" x={dot.x} y={dot.y} font-size={0.85 * size}>children()</text>
}
