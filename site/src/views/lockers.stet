// The storage that's free in each view, with what's stowed in it.
import ../rules/camera { Block, Camera }
import ../rules/cushion { Cushion, Time, letter_text }
import ../rules/packing { Outcome }
import ../rules/solid { Solid }
import ../rules/target { Target }
import ../rules/van { Locker }
import ../state/dragging
import ../state/session
import ./blocks { BlockShape, Faces }
import ./cushion_drawing { cloth }

const viewpoint = Camera { bearing: 0.5 }

pub view Lockers(time: Time, packings: [Outcome]) {
  for at, locker in session.plan.lockers key at {
    if not locker.free.includes(time) { continue }
    stowed = session.plan.stowed(time, at)
    outcome = packings.get(at) else continue
    <div id="locker-{time.name}-{at}" class="locker" class.overfull={outcome is not :fits(_)}>
      <Packing locker={locker} stowed={stowed} outcome={outcome}/>
      <div>
        <p><strong>{locker.title()}</strong>" "<span>{locker.size_text()}</span></p>
        <div class="stowed">
          for cushion in stowed { <Stowed cushion={cushion} time={time}/> }
          if stowed.is_empty() { <span>"Empty. Drag a cushion here to stow it."</span> }
        </div>
      </div>
    </div>
  }
}

view Stowed(cushion: Cushion, time: Time) {
  target = Target.cushion(cushion.letter)

  <button
    class="plain stowed-cushion cloth-{cloth(cushion.letter)}"
    class.selected={session.selected == target}
    data-letter={letter_text(cushion.letter)}
    aria-label="{cushion.title()} by {time.name}"
    on.focus={session.select(target)}
    on.pointerdown={dragging.start(time, :move(target), event)}
  >
    <strong>
      {letter_text(cushion.letter)} if not cushion.name.is_blank() { " · {cushion.name}" }
    </strong>
    " {cushion.size.text()}"
  </button>
}

// A locker with its near walls taken off, to show how the cushions go in.
view Packing(locker: Locker, stowed: [Cushion], outcome: Outcome) {
  room = Block.of(Solid { x: 0, y: 0, z: 0, extent: locker.room() })

  <svg class="scene" viewBox={viewpoint.view_box([room])} aria-hidden="true">
    <g class="walls"><Faces faces={viewpoint.faces(room, inside: true)}/></g>
    if outcome is :fits(solids) {
      for at in viewpoint.painting_order(solids) {
        cushion = stowed.get(at) else continue
        <BlockShape
          block={Block.of(solids[at])}
          camera={viewpoint}
          class="cloth-{cloth(cushion.letter)}"
        />
      }
    }
  </svg>
}
