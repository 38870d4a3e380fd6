// "Day" or "Night", for a heading.
import icons { Icon }
import ../rules/cushion { Time }

pub view TimeLabel(time: Time) {
  <Icon name={if time is :day { icons.sun } else { icons.moon }}/>{time.label}
}
