// The selected cushion's size, and its place in each view.
import icons { Icon }
import ../rules/cushion { Cushion, Lie, Pose, Side, Spot, Time }
import ../rules/measures { longest }
import ../state/cushions
import ../state/parts
import ../state/session
import ./cushion_drawing { LetterTile }
import ./fields { CmField, LengthField, NameField, PanelTitle }
import ./time_label { TimeLabel }

// A select gives a locker's position, or this for a cushion that's in use.
const in_use = -1

pub view CushionPanel(cushion: Cushion) {
  letter = cushion.letter

  <PanelTitle target={:cushion(letter)}><LetterTile letter={letter}/>"Cushion"</PanelTitle>
  <NameField name={cushion.name} on.change={cushions.rename(letter, value)}/>
  <div class="fields three">
    for side in Side.all {
      <LengthField
        label={side.label}
        mm={cushion.size.along(side)}
        on.change={cushions.resize(letter, side, value)}
      />
    }
  </div>
  for time in Time.all { <Placing cushion={cushion} time={time}/> }
  <div class="group">
    <h3><Icon name={icons.scissors}/>"Divide in two"</h3>
    <div class="fields">
      <button on.click={cushions.divide(letter, :length, cushion.size.length / 2)}>
        "Half length"
      </button>
      <button on.click={cushions.divide(letter, :width, cushion.size.width / 2)}>
        "Half width"
      </button>
    </div>
  </div>
  <p class="wide-only">
    "In a view, the arrow keys nudge it and R turns it. Hold Alt to drag without snapping."
  </p>
}

view Placing(cushion: Cushion, time: Time) {
  fn send_to(locker: Int) {
    if locker == in_use {
      cushions.take_out(cushion.letter, time)
    } else {
      cushions.stow(cushion.letter, time, locker)
    }
  }

  chosen = if cushion.place(time) is :stowed(locker) { locker } else { in_use }

  <div class="group">
    <h3>
      <TimeLabel time={time}/>
      <select aria-label="Where by {time.name}" value={chosen} on.change={send_to(value)}>
        <option value={in_use}>"In use"</option>
        for at, locker in session.plan.lockers key at {
          if locker.free.includes(time) { <option value={at}>"Stowed: {locker.title()}"</option> }
        }
      </select>
    </h3>
    if cushion.spot(time) is some(spot) {
      <SpotFields cushion={cushion} time={time} spot={spot}/>
    }
  </div>
}

view SpotFields(cushion: Cushion, time: Time, spot: Spot) {
  letter = cushion.letter

  <div class="fields wide-first">
    <select
      aria-label="Which way up by {time.name}"
      value={spot.lie.pose}
      on.change={cushions.relay(letter, time, Lie { ..spot.lie, pose: value })}
    >
      for pose in Pose.all { <option value={pose.name}>{pose.label}</option> }
    </select>
    <button aria-label="Turn by {time.name}" on.click={cushions.turn(letter, time)}>
      <Icon name={icons.rotate_cw}/>"Turn"
    </button>
  </div>
  <div class="fields">
    <CmField
      label="From the front"
      name="From the front by {time.name}"
      mm={spot.x}
      least={0}
      most={longest}
      on.change={parts.nudge(:cushion(letter), time, value - spot.x, 0)}
    />
    <CmField
      label="From the right wall"
      name="From the right wall by {time.name}"
      mm={spot.y}
      least={0}
      most={longest}
      on.change={parts.nudge(:cushion(letter), time, 0, value - spot.y)}
    />
  </div>
}
