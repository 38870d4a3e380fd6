// The panels for a seat, a backrest, a cupboard, the platform and a locker.
import ../rules/edits
import ../rules/measures { Outline, longest }
import ../rules/van { Availability, Fixture, Locker }
import ../rules/wording { listed }
import ../state/session
import ./fields { CmField, LengthField, NameField, PanelTitle }

pub view FixturePanel(at: Int, fixture: Fixture) {
  <PanelTitle target={:fixture(at)}>{fixture.kind.label}</PanelTitle>
  <NameField
    name={fixture.name}
    on.change={session.change(it => it.van.fixtures[at].name = copy value)}
  />
  <OutlineFields
    outline={fixture.outline}
    on.change={session.change(it => it.van.fixtures[at].outline = value)}
  />
  <LengthField
    label={fixture.kind.height_label}
    mm={fixture.height}
    on.change={session.change(it => it.van.fixtures[at].height = value)}
  />
  <p>
    match fixture.kind {
      :seat => "Measure from the floor to the bare top of the bench, without its cushion. Include any boards that are laid on top of it."
      :backrest => "This is how far the back cushions should rise above the seat."
      :cupboard => "Measure from the floor to its top. Wherever it's under a bench, or under the boards at night, and is no higher than that, it's in no cushion's way. Elsewhere no cushion can go where it is. It holds nothing up."
    }
  </p>
}

pub view PlatformPanel() {
  platform = session.plan.van.platform

  <h2>"Sleeping platform"</h2>
  <p>"This is the whole bed, including any benches that are part of it."</p>
  <OutlineFields
    outline={platform.outline}
    on.change={session.change(it => it.van.platform.outline = value)}
  />
  <LengthField
    label="Platform height"
    mm={platform.height}
    on.change={session.change(it => it.van.platform.height = value)}
  />
  <p>
    "Measure from the floor to the lowered table or boards. They go only where there's no bench. Over a bench, the cushions lie on its top, whether that's higher or lower, and where benches overlap, on the highest."
  </p>
}

view OutlineFields(outline: Outline, on.change: Outline) {
  fn report(typed: Outline) {
    on.change(edits.fitted(typed.rect(), session.plan.van.floor()))
  }

  <div class="fields">
    <LengthField
      label="Along the van"
      mm={outline.length}
      on.change={report(Outline { ..outline, length: value })}
    />
    <LengthField
      label="Across the van"
      mm={outline.width}
      on.change={report(Outline { ..outline, width: value })}
    />
    <CmField
      label="From the front"
      mm={outline.x}
      least={0}
      most={longest}
      on.change={report(Outline { ..outline, x: value })}
    />
    <CmField
      label="From the right wall"
      mm={outline.y}
      least={0}
      most={longest}
      on.change={report(Outline { ..outline, y: value })}
    />
  </div>
}

pub view LockerPanel(at: Int, locker: Locker) {
  fn save(changed: Locker) { session.change(it => it.set_locker(at, changed)) }

  <PanelTitle target={:locker(at)}>"Storage"</PanelTitle>
  <NameField name={locker.name} on.change={save(Locker { ..locker, name: value })}/>
  <div class="fields three">
    <LengthField
      label="Length"
      mm={locker.length}
      on.change={save(Locker { ..locker, length: value })}
    />
    <LengthField
      label="Width"
      mm={locker.width}
      on.change={save(Locker { ..locker, width: value })}
    />
    <LengthField
      label="Height"
      mm={locker.height}
      on.change={save(Locker { ..locker, height: value })}
    />
  </div>
  <AvailabilityField at={at} free={locker.free} on.change={save(Locker { ..locker, free: value })}/>
  <p>
    "Give the inside measures. Cushions are turned any way up to fit, but aren't squeezed or folded."
  </p>
}

// A choice that would shut a cushion out is disabled, so that the arrow keys can get past it.
view AvailabilityField(at: Int, free: Availability, on.change: Availability) {
  <label>
    "Free for cushions"
    <select aria-describedby="shut-out" value={free} on.change={on.change(value)}>
      for choice in Availability.all {
        <option value={choice.name} disabled={not session.plan.shut_out_by(at, choice).is_empty()}>
          {choice.label}
        </option>
      }
    </select>
  </label>
  <div id="shut-out">
    for choice in Availability.all {
      names = session.plan.shut_out_by(at, choice).map(it => it.title())
      if names.is_empty() { continue }
      when = if choice is :day_only { "at night" } else { "by day" }
      <p>"To choose “{choice.label}”, first take {listed(names)} out {when}, under Cushions."</p>
    }
  </div>
}
