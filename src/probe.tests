import ./samples { rigging, square, surveyed, top_heavy, with_tolerance }
import ./sizing

type Tension = Int where 1 <= it <= 90

test "the strain agrees with the checks on the bags, and on whether a limit is broken" (
  north: Tension,
  east: Tension,
) {
  yard = surveyed(
    each(
      square.replace("safe-load=300", "safe-load=80"),
      square.replace("weight=40", "weight=40 max-lean=0.16"),
      square + "path width=1 headroom=3.05 -3,-9 -3,9",
    )
  )
  stays = rigging([(north, 0), (east, 0), (north, 0), (east, 0)]).stays()
  found = measure(yard, stays, all(yard.site.wind)) else panic("it stands")
  sized = sizing.in_full(yard, stays, none) catch _ { none }
  expect (sized is not none) == (found.lean <= 1.0 and found.load <= 1.0 and found.sag <= 1.0)
  if sized is some(safe) {
    expect found.bags.map(bags => bags.ceil()) == safe.anchors.map(anchor => F64(anchor.bags))
  }
}

test "the hardest winds strain a layout as much as all of them do" {
  (yard, stays) = (surveyed(square), rigging([(9, 0), (30, 0), (9, 0), (30, 0)]).stays())
  found = hardest(yard, stays, all(yard.site.wind), Strain.zero(4))
  expect found.size <= 7
  expect measure(yard, stays, found) == measure(yard, stays, all(yard.site.wind))
}

test "the hardest winds and corners need the ballast that the full check gives" {
  yard = surveyed(with_tolerance(square.replace("sandbag weight=25", "sandbag weight=1"), 30))
  stays = rigging([(9, 0), (30, 0), (9, 0), (30, 0)]).stays()
  probes = hardest(yard, stays, strongest(yard.site.wind), Strain.zero(4))
  found = measure(yard, stays, probes) else panic("it stands")
  sized = sizing.in_full(yard, stays, none) else panic("there's nothing to beat")
  expect found.bags.map(bags => bags.ceil()) == sized.anchors.map(anchor => F64(anchor.bags))
  expect (found.lean * 3.0 / trial.lean_margin).is_near(sized.lean, 1e-3)
}

test "the wind that fells a pole is found, even if it's only in the reserve" {
  (yard, stays) = (surveyed(top_heavy), rigging([(76, 0), (25, 0), (125, 0)]).stays())
  found = hardest(yard, stays, strongest(yard.site.wind), Strain.zero(3))
  expect found.map(probe => probe.is_reserve) == [true]
  expect measure(yard, stays, found) is none
}
