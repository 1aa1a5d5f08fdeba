test "a rope that's cut for a tension has that tension" (pull: u16, weight: u8) {
  // From a thread that's pulled hard to a chain that's far longer than its span.
  (wanted, across) = (F64(pull) / 16.0 + 0.1, F64(weight) / 8.0)
  stiffness = each(100.0, 20_000.0, 1e7)
  length = unstretched(10.0, across, stiffness, wanted)
  found = tension(stiffness * (10.0 / length - 1.0), bow(10.0, across, stiffness, length))
  expect (found / wanted).is_near(1.0, 1e-7)
}

test "the tension is accurate as a rope goes from slack to tight" {
  straight = F64(each(-50..=50)) / 10.0
  found = tension(straight, 1.0)
  expect (found * found * (found - straight)).is_near(1.0, 1e-12)
}

test "a rope with nothing across it is a straight spring that can't push" {
  expect tension(5.0, 0.0) == 5.0 and tension(each(0.0, -5.0), 0.0) == 0.0
}
