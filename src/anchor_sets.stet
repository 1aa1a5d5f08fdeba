// Lists the sets of spots that a layout could use.
import ./mixes
import ./survey { Survey }
import ./tensions

// The spots are in counterclockwise order, and `even` is as tensions.balanced gives it.
pub data AnchorSet { spots: List<Size>, even: List<F64> }

// A batch is shared among the cores. Its size is fixed, so that no result depends on their number.
const batch_size = 64

// Passes on every set of usable spots that has the required ones and surrounds the pole, from three
// up to the number of ropes.
pub fn for_each_batch(survey: Survey, handle: fn([AnchorSet])) {
  required = survey.site.required
  if required.any(spot => survey.is_blocked(spot)) { return }

  clear = survey.site.all_spots().filter(spot => not survey.is_blocked(spot))
  usable = tensions.counterclockwise(survey, clear)
  optional = usable.filter(spot => not required.has(spot))
  var batch = List<AnchorSet>()
  for count in max(3, required.size)..=min(survey.site.rope.max_count, usable.size) {
    if not mixes.can_count_corners(survey.site.rope, count) { break }
    var picks = List.filled_by(count - required.size, i => Int(i))
    loop {
      var members = picks.map(i => optional[i])
      members.extend(required)

      // Spots in the same direction go in the order of their anchor lines, whichever are required.
      spots = tensions.counterclockwise(survey, members.sorted())
      if tensions.balanced(survey, spots) is some(even) { batch.push(AnchorSet { spots, even }) }
      if batch.size == batch_size { handle(replace(edit batch, [])) }
      if not advance(edit picks, optional.size) { break }
    }
  }

  handle(batch)
}

// Moves on to the next rising list of numbers below `limit`. Returns false if there isn't one.
fn advance(edit picks: [Int], limit: Int) -> Bool {
  for i in reverse 0..picks.size {
    if picks[i] + picks.size - i == limit { continue }
    picks[i] += 1
    for later in i + 1..picks.size { picks[later] = picks[later - 1] + 1 }
    return true
  }

  false
}
