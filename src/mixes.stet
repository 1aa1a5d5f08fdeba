// A mix has each of a layout's ropes at some tension within its range. There are far too many to
// try, but the hardest are nearly always corners, which have every rope at one end of its range.
import ./site { Rope }
import ./survey { Survey }
import ./trial { Stay }

pub type Mix = List<Stay>

pub spec fn is_corner(mix: [Stay], rope: Rope, stays: [Stay]) -> Bool {
  mix.size == stays.size and every i, stay in stays {
    mix[i].spot == stay.spot
      and (mix[i].tension == rope.low_end(stay.tension)
        or mix[i].tension == rope.high_end(stay.tension))
  }
}

// The first has every rope at its high end, and the last at its low end. With no tolerance, there's
// just one.
pub fn corners(rope: Rope, stays: [Stay]) -> List<Mix> {
  claim every mix: Mix {
    if is_corner(mix, rope, stays) { result.has(mix) }
  }

  var found: List<Mix> = [[]]
  for stay in stays {
    high = Stay { ..stay, tension: rope.high_end(stay.tension) }
    low = Stay { ..stay, tension: rope.low_end(stay.tension) }
    var next = found.map(mix => mix + [high])
    if low != high { next += found.map(mix => mix + [low]) }
    found = next
  }

  found
}

// The index of one of `corners`. It has a bit for each rope, which is set if it's at its low end.
pub type Corner = Size

// Whether each corner of so many ropes has an index. If not, they could never all be checked.
pub fn can_count_corners(rope: Rope, ropes: Int) -> Bool { ropes <= 56 or not rope.has_ranges() }

pub fn corner_count(rope: Rope, ropes: Size) -> Size {
  if rope.has_ranges() { 1 << ropes } else { 1 }
}

pub fn at_corner(rope: Rope, stays: [Stay], corner: Corner) -> Mix {
  var mix = copy stays, bits = corner
  for edit stay in mix {
    is_low = (bits & 1) == 1
    bits >>= 1
    stay.tension = if is_low { rope.low_end(stay.tension) } else { rope.high_end(stay.tension) }
  }

  mix
}

// The mixes that get every check: the corners, and the tensions themselves.
pub fn to_check(survey: Survey, stays: [Stay]) -> List<Mix> {
  claim every mix: Mix {
    if mix == stays or is_corner(mix, survey.site.rope, stays) { result.has(mix) }
  }

  var found = corners(survey.site.rope, stays)
  found.push_unique(copy stays)
  found
}
