test "the points can be led to any siding, however they were left" {
  count = each(2..=4)
  var points = Points(count)
  for fork in forks(0, count) {
    if each(false, true) { points.switch(fork) }
  }

  siding = each(0..count)
  points.lead_to(siding)
  expect points.siding() == siding
}

test "points that are off the route change nothing until the route reaches them" {
  [throat, near, far] = forks(0, 4) else panic("four sidings need three forks")
  var points = Points(4)
  points.switch(far)
  expect points.siding() == 0
  points.switch(near)
  expect points.siding() == 1
  points.switch(throat)
  expect points.siding() == 3
}
