import math { tau }
import ./samples { square, surveyed }

test "each set that surrounds the pole is listed once, over several batches" {
  var text = square.replace("anchor", "#")
  for i in 0..11 {
    angle = tau * F64(i) / 11.0
    text += "anchor a{i} {(9.0 * angle.cos()).to_fixed(3)},{(9.0 * angle.sin()).to_fixed(3)} friction=1\n"
  }

  var listed = List<List<Size>>()
  for_each_batch(surveyed(text), batch => listed.extend(batch.map(set => set.spots)))

  // A set is all on one side if one of its spots has the others among the five that follow it.
  expect listed.size == (165 - 11 * 10) + (330 - 11 * 10)
  expect Set.of(listed).size == listed.size
}

// The gate is blocked, and `far` is in the same direction as `east`.
const eight_spots = square + """
  anchor far 9,0 friction=0.5
  anchor lawn -5,4 friction=0.5
  anchor well -4,-5 friction=0.5
  anchor gate 9,9 friction=0.5
  path width=1 headroom=2 9,8 9,20

  """

fn sets_for(text: Str) -> List<AnchorSet> {
  var listed = List<AnchorSet>()
  for_each_batch(surveyed(text), batch => listed.extend(batch))
  listed
}

type OneOfEight = Size where it < 8
type RopeCount = Int where 3 <= it <= 9

test "use lines leave just the sets that have their spots" (
  drawn: List<OneOfEight>,
  most: RopeCount,
) {
  text = eight_spots.replace("rope ", "rope max-count={most} ")
  spots = surveyed(text).site.spots
  named = copy Set.of(drawn).keys().first_items(most)
  lines = named.map(spot => "use {spots[spot].name}\n")
  expect sets_for(text + lines.join(""))
    == sets_for(text).filter(set => named.all(spot => set.spots.has(spot)))
}
