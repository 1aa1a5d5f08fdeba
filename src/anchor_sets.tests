import math { tau }
import ./samples { square, surveyed }

test "each set that surrounds the pole is listed once, over several batches" {
  var text = square.replace("anchor", "#")
  for i in 0..11 {
    angle = tau * F64(i) / 11.0
    text += "anchor a{i} {(9.0 * angle.cos()).to_fixed(3)},{(9.0 * angle.sin()).to_fixed(3)} friction=1\n"
  }

  var listed = List<List<Size>>()
  for_each_batch(surveyed(text), batch => listed.extend(batch.map(set => set.spots)))

  // A set is all on one side if one of its spots has the others among the five that follow it.
  expect listed.size == (165 - 11 * 10) + (330 - 11 * 10)
  expect Set.of(listed).size == listed.size
}
