import ./samples { square, surveyed }

fn is_warned_of(place: Str, paths: Str) -> Bool {
  yard = surveyed(square + "anchor pile {place} friction=1\n{paths}").site
  is_in_the_way(yard.spots[4].place, yard.legs)
}

test "exactly 1 m counts, beside a path and round its ends and corners" {
  // With its margin, this path reaches 2.5 m from its center line.
  path = "path width=3 headroom=2 10,10 18,16 18,30"
  expect is_warned_of(each("14,13", "15.5,11", "12.5,15", "8,8.5", "20,14.5", "19.5,32"), path)
  expect not is_warned_of(
    each("15.501,11", "12.5,15.001", "8,8.499", "20.001,14.5", "19.5,32.001"),
    path,
  )
}

test "a path of no length is a disc, and any path counts" {
  paths = "path width=9 headroom=2 50,50 60,50\npath width=0.001 headroom=2 9,9 9,9"
  expect is_warned_of("10,9.031", paths) and not is_warned_of("10,9.032", paths)
  expect not is_warned_of("9,9", "")
}

test "a millimeter tells on the longest path that there can be" {
  path = "path width=98 headroom=2 -1000,-750 1000,750"
  expect is_warned_of("770,640", path)
  expect not is_warned_of(each("770,640.001", "-1000,1000"), path)
}
