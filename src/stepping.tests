import ./samples { square, surveyed }

fn best_of(text: Str) -> Layout {
  search_quickly(surveyed(text)).finalists.first() else panic("there's a layout")
}

fn names(text: Str) -> List<Text> {
  spots = surveyed(text).site.spots
  best_of(text).anchors.map(anchor => spots[anchor.stay.spot].name).sorted()
}

test "no three corners of a square surround the pole, so all four are used" {
  expect names(square) == ["east", "north", "south", "west"]
  findings = search_quickly(surveyed(square.replace("weight=0.07", "weight=0.07 max-count=3")))
  expect findings.finalists.is_empty() and findings.rejected.is_empty()
}

test "a spot with better grip is preferred, unless its rope would be too low over the path" {
  text = square + "anchor lawn -7,0 friction=0.9\n"
  expect names(text) == ["east", "lawn", "north", "south"]
  expect names(text + "path width=1 headroom=2 -7.4,-9 -7.4,9")
    == ["east", "north", "south", "west"]
}

test "ropes are tightened as far as it takes to meet the lean limit" {
  // With its margin of a tenth, this limit allows 1.3°.
  stretchy = square.replace("stretch=1 ", "stretch=10 ")
  strict = best_of(stretchy.replace("weight=40", "weight=40 max-lean=1.43"))
  expect strict.lean <= 1.3 and strict.anchors.all(anchor => anchor.stay.tension >= 17)
}

test "when nothing works, the reasons are counted" {
  findings = search_quickly(surveyed(square.replace("safe-load=300", "safe-load=30")))
  expect findings.finalists.is_empty()
  expect findings.rejected.keys() == [:overloaded]
}

test "giving up early on costly layouts doesn't lose the cheapest" {
  yard = surveyed(
    square + """
      anchor a 5,5 friction=0.7
      anchor b -4,7 friction=0.3
      anchor c -6,-5 friction=0.6
      anchor d 3,-8 friction=0.4
      """
  )

  // Each set of three or four spots gets a search to itself, so that there's nothing to beat.
  var costs = List<Cost>()
  for mask in 0..256 {
    spots = List.filled_by(8, i => Size(i)).filter(i => ((mask >> i) & 1) == 1)
    if not (3 <= spots.size <= 4) { continue }
    ordered = tensions.counterclockwise(yard, spots)
    even = tensions.balanced(yard, ordered) else continue
    alone = try_tensions(yard, :quick, AnchorSet { spots: ordered, even }, none)
    costs.extend(alone.finalists.map(found => found.cost()))
  }

  expect costs.size > 2 * finalist_count
  expect shortlist(yard, :quick).finalists.map(found => found.cost())
    == costs.sorted()[..finalist_count]
}

test "refining the tensions lowers the cost, and keeps them balanced" {
  text = square
    .replace("6,0 friction=0.5", "6,0 friction=0.4")
    .replace("0,6 ", "0,9 ")
    .replace("0,-6 ", "0,-9 ")
  rough = shortlist(surveyed(text), :quick).finalists[0]
  best = best_of(text)
  expect best.cost() < rough.cost()

  // Opposite ropes still balance.
  expect best.anchors[0].stay.tension == best.anchors[2].stay.tension
  expect best.anchors[1].stay.tension == best.anchors[3].stay.tension
}

type Tension = Int where 1 <= it <= 250
type Meters = Int where 1 <= it <= 12

test "a tension is never ruled out unsolved at a spot that has room for its bags" (
  tightest: Tension,
  north: Meters,
  east: Meters,
) {
  // Small bags in a calm are the least that any layout needs.
  text = square
    .replace("sandbag weight=25", "sandbag weight=1")
    .replace("north 0,6", "north {east},{north}")
  yard = surveyed(text)
  spots = tensions.counterclockwise(yard, [0, 2, 3])
  even = tensions.balanced(yard, spots) else panic("they surround the pole")
  stays = tensions.to_stays(yard, spots, even.map(share => share * F64(tightest))) catch _ {
    return
  }

  calm = Weather { speed: 0, has_banners: true }
  sized = layout.ballasted(yard, stays, [stays], [calm], none) catch _ { return }

  var cramped = copy yard.site
  for anchor in (sized else panic("there's nothing to beat")).anchors {
    cramped.spots[anchor.stay.spot].max_bags = anchor.bags
    expect not is_far_too_tight(Survey.new(cramped), anchor.stay)
  }
}
