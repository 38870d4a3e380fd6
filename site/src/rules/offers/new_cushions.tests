import ../../testing/vans { two_benches }

test "foam that would be barely too thin is made the least, if the bed is then level enough" {
  foam = Foam(two_benches(), 120)
  expect [380, 420, 425, 426].map(base => foam.over(base)) == [120, 80, 80, 74]
}
