// The parts of a panel. A field saves what's typed when the person presses Enter or moves on.
import icons { Icon }
import widgets/toasts
import ../rules/measures { Length, cm, longest, nearest_length, shortest }
import ../rules/target { Target }
import ../state/parts

// Shows centimetres, and reports millimetres. A number outside the range is turned down.
pub view CmField(label: Str, mm: Int, least: Int, most: Int, on.change: Int, name: Str? = none) {
  fn report(centimetres: F64) {
    if (centimetres * 10.0).round().to_int() is some(typed) and least <= typed <= most {
      return on.change(typed)
    }

    toasts.show("{label} has to be from {cm(least)} to {cm(most)} cm.", kind: :warning)
  }

  <label>
    {label}
    <span class="input">
      <input
        inputmode="decimal"
        aria-label={name else label}
        value={F64(mm) / 10.0}
        on.change={report(value)}
      />
      "cm"
    </span>
  </label>
}

pub view LengthField(label: Str, mm: Length, on.change: Length) {
  <CmField
    label={label}
    mm={mm}
    least={shortest}
    most={longest}
    on.change={on.change(nearest_length(value))}
  />
}

pub view NameField(name: Str, on.change: Text) {
  <label>"Name" <input maxlength="40" value={name} on.change={on.change(value.trim())}/></label>
}

pub view PanelTitle(target: Target, children: view()) {
  <header>
    <h2>children()</h2>
    <button class="ghost small" on.click={parts.delete(target)}>
      <Icon name={icons.trash}/>"Delete"
    </button>
  </header>
}
