import vectors { vec2 }
import ./samples { square, surveyed }

type Meters = Int where -4 <= it <= 4

fn with_spots(places: [(Meters, Meters)], more: Str = "") -> Survey {
  var text = square.replace("anchor", "#") + more
  for i, (east, north) in places { text += "anchor a{i} {east},{north} friction=1\n" }
  surveyed(text)
}

fn all_spots(yard: Survey) -> List<Size> {
  counterclockwise(yard, List.filled_by(yard.site.spots.size, i => i))
}

fn cancels(yard: Survey, tensions: [F64]) -> Bool {
  var total = vec2(0.0, 0.0)
  for i, spot in all_spots(yard) {
    total += yard.site.spots[spot].place.vector().scale(tensions[i] / yard.span(spot))
  }

  total.length() < 1e-9
}

test "four equal ropes share the tension equally" {
  yard = surveyed(square)
  expect (balanced(yard, all_spots(yard)) else []).count(share => share.is_near(1.0, 1e-9)) == 4
}

test "spots on one side, or in line with the pole, can't be balanced" {
  yard = with_spots(
    each([(1, 1), (2, 2), (3, 3)], [(1, 2), (-2, -4), (3, 0)], [(1, 1), (2, 0), (1, -3)])
  )
  expect balanced(yard, all_spots(yard)) is none
}

test "a rope between two others in its direction gets a share only if it's required" {
  places: List<(Meters, Meters)> = [(-3, -3), (2, 0), (3, 0), (4, 0), (-3, 3)]
  (free, asked) = (with_spots(places), with_spots(places, "use a2\n"))
  expect balanced(free, all_spots(free)).map(shares => shares[2]) == 0.0
  found = balanced(asked, all_spots(asked)) else panic("they surround the pole")
  expect cancels(asked, found) and found.all(share => share > 0.4)
}

test "tensions are found just when the spots surround the pole, and they cancel" (
  drawn: List<(Meters, Meters)>,
) {
  places = Set.of(drawn.filter(place => place != (0, 0))).keys()
  if places.size < 3 { return }
  yard = with_spots(places, each("", "use a0\nuse a1\nuse a2\n"))

  // If they don't surround it, a line through the pole and one of them has nothing on its left.
  surrounds = places.all(a => places.any(b => a.0 * b.1 - a.1 * b.0 > 0))
  found = balanced(yard, all_spots(yard))
  expect (found is not none) == surrounds
  tensions = found else return
  expect cancels(yard, tensions) and tensions.all(tension => tension >= 0.0)
  for shift in shifts(yard, all_spots(yard)) { expect cancels(yard, shift) }
  for other in uneven(yard, all_spots(yard), tensions) {
    expect cancels(yard, other) and other.all(tension => tension >= 0.0) and other.max() == 1.0
  }
}

const round_the_square: List<Size> = [2, 1, 0, 3]

test "tensions that nearly balance are only rounded, and raised to their least" {
  stays = to_nearby_stays(surveyed(square), round_the_square, [9.2, 2.0, 10.0, -4.0])
  expect stays.map(found => found.map(stay => stay.tension)) == [9, 2, 10, 1]
}

test "any tensions are moved to within 1 kg of balancing, and none is left too loose" (
  drawn: [i8; 4],
) {
  // On the square, opposite ropes balance when they're equal. This rope needs at least 7 kg.
  yard = surveyed(square.replace("weight=0.07", "weight=0.5"))
  stays = to_nearby_stays(yard, round_the_square, drawn.map(tension => F64(tension)))
    else panic("it balances")
  expect stays.all(stay => stay.tension >= 7)
  for i in 0..2 { expect (stays[i].tension - stays[i + 2].tension).abs() <= 2 }
}

test "five ropes round the pole have five tripods, and each cancels" {
  yard = with_spots([(4, 0), (1, 4), (-3, 2), (-3, -2), (1, -4)])
  found = tripods(yard, all_spots(yard))
  expect found.size == 5
  for shares in found {
    expect cancels(yard, shares) and shares.count(share => share > 0.0) == 3
  }
}
