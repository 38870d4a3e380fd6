// The evening's steps, as a list to follow and as a picture that acts them out.
import icons { Icon }
import ../rules/camera { Camera, quarter_turn }
import ../rules/instructions { Instruction }
import ../rules/scene { Scene }
import ../rules/wording { listed }
import ../state/session
import ./checks { Caution }
import ./cushion_drawing { LetterTile }
import ./evening_scene { EveningScene }

const step_ms = 1400.0

pub view EveningView() {
  live scene = Scene(session.plan)
  live count = @scene.steps.size

  // The picture plays from `played` to `goal`, which both count steps.
  var played = 0.0
  var goal = 0
  var degrees = 25

  // Undo can shorten the evening while it's showing.
  live progress = min(@played, F64(@count))
  live is_playing = @progress < F64(min(@goal, @count))

  task play {
    run while @is_playing

    var last_frame = await Window.next_frame()
    loop {
      now = await Window.next_frame()
      @played = min(@played + min(now - last_frame, 100.0) / step_ms, F64(@goal))
      last_frame = now
    }
  }

  fn toggle() {
    if @is_playing { return stop_at(@progress) }
    if @progress >= F64(@count) { @played = 0.0 }
    @goal = @count
  }

  fn stop_at(progress: F64) { (@played, @goal) = (progress, 0) }

  <div class="evening">
    <section class="theatre" aria-label="The evening, acted out">
      <div class="sky" class.is-dark={3.0 * @progress > F64(@count)}>
        lateness = @progress / F64(max(@count, 1))
        <div class="sunset" style.opacity={min(1.0, 2.0 * lateness)}></div>
        <div class="dusk" style.opacity={max(0.0, 2.0 * lateness - 1.0)}></div>
        <EveningScene
          scene={@scene}
          progress={@progress}
          camera={Camera { bearing: F64(@degrees) / 90.0 * quarter_turn }}
        />
      </div>
      <div class="controls">
        <button class="primary" disabled={@count == 0} on.click={toggle()}>
          if @is_playing {
            <Icon name={icons.pause}/>"Pause"
          } else {
            <Icon name={icons.play}/>"Make the bed"
          }
        </button>
        <label class="timeline">
          <Icon name={icons.sun}/>
          <input
            type="range"
            aria-label="Steps taken"
            min="0"
            max={@count}
            step="0.02"
            value={@progress}
            on.input={stop_at(value)}
          />
          <Icon name={icons.moon}/>
        </label>
        <label>"Walk round" <input type="range" min="-60" max="60" value={edit @degrees}/></label>
      </div>
    </section>
    <StepList
      scene={@scene}
      progress={@progress}
      on.show={(@played, @goal) = (F64(value), value + 1)}
    />
  </div>
}

view StepList(scene: Scene, progress: F64, on.show: Int) {
  live steps = List.filled_by(
    scene.steps.size,
    at => instructions.describe(session.plan, scene.steps[..at], scene.steps[at]),
  )
  live untouched = instructions.untouched(session.plan, scene.steps).map(it => it.title())

  <section class="panel steps">
    <h2>"Every evening, in {@steps.size.with_noun("step", "steps")}"</h2>
    <Caution/>
    <ol>
      for at, step in @steps key at {
        <li aria-current={if F64(at) < progress <= F64(at + 1) { "step" } else { "false" }}>
          <StepButton step={step} on.click={on.show(at)}/>
        </li>
      }
    </ol>
    if not @untouched.is_empty() {
      <p class="untouched">
        "{listed(@untouched)} {if @untouched.size == 1 { "stays where it is" } else { "stay where they are" }}."
      </p>
    }
  </section>
}

view StepButton(step: Instruction, ...button) {
  <button class="plain" ...>
    <span>
      <strong>{step.text}</strong>
      if not step.detail.is_empty() { <small>{step.detail}</small> }
    </span>
    if step.letter is some(letter) { <LetterTile letter={letter}/> }
  </button>
}
