// Which part of the job the page is showing.
import ./tools

pub table Stage | label: Str {
  van           | "Van"
  cushions      | "Cushions"
  evening       | "Evening"
  order         | "Order"
}

pub var stage = Stage.cushions

pub fn go_to(next: Stage) {
  tools.choose(:select)
  @stage = next
}
