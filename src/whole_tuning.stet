// The second tuning. Where some ropes are only hand tight, their rounding can decide a sandbag. So
// this draws new tensions from the rounded ones, and nudges single ropes by 1 kg.
import ./anchor_sets { AnchorSet }
import ./contest { Round }
import ./layout { Layout }
import ./probe { Probe }
import ./sizing
import ./survey { Survey }
import ./tensions
import ./trial { Stay }
import ./tuner { Move, Tuner }

const max_tripods = 8  // for one set. Six ropes have no more than this.

// In each pass, for each freedom. After changing one, measure README.md's rates again.
table draws_in(round: Round) -> Int {
  :first  => 15
  :second => 25
  :third  => 80
  :final  => 300
}

// This is a site's last chance, so its rounds are careful not to lose a layout to a false fall.
pub fn search(survey: Survey, ruled_out: [List<Stay>]) -> Layout? {
  finalists = contest.finalists(
    survey,
    :careful,
    enter: (set, winds) => entrants(survey, set, winds),
    draw_more: (edit entrant, round, moves) => draw_more(
      edit entrant,
      survey,
      moves,
      draws_in(round),
    ),
  )
  sizing.cheapest(survey, finalists, ruled_out, :careful)
}

// A named rope is often best left slack, which is a long way from even tensions. So a set also
// enters once for each three of its ropes that could hold the pole.
fn entrants(survey: Survey, set: AnchorSet, winds: [Probe]) -> List<Tuner> {
  var found: List<Tuner> = [start(survey, set, winds, set.even)]
  if set.spots.size == 3 { return found }

  // Three ropes seldom do with less tension than all of them need.
  tightest = (found[0].best() else []).map(stay => F64(stay.tension)).max() else return found
  tripods = tensions.tripods(survey, set.spots)
  count = min(tripods.size, max_tripods)
  for i in 0..count {
    shares = tripods[i * tripods.size / count]
    found.push(start(survey, set, winds, shares.map(share => share * tightest)))
  }

  found
}

// Starts from these tensions, and doubles them for as long as that helps.
pub fn start(survey: Survey, set: AnchorSet, winds: [Probe], first: [F64]) -> Tuner {
  var entrant = Tuner.new(survey.site.rope, set, winds, Round.first.goal)
  for kilograms in take tuner.doublings(survey.site.rope, first) {
    (before, tried_before) = (entrant.score(), entrant.tried.size)
    attempt(edit entrant, survey, kilograms)

    // While every rope is being raised to its least tension, doubling tries nothing new.
    is_new = entrant.tried.size > tried_before
    if is_new and before is not none and entrant.score() == before { break }
  }

  entrant
}

pub fn draw_more(edit entrant: Tuner, survey: Survey, moves: [Move], draws: Int) {
  entrant.drop_idle_probes(survey)
  for _ in 0..draws * entrant.freedoms() {
    var kilograms = entrant.draw(moves) else return
    for _ in 0..2 {
      kilograms[entrant.rng.below(kilograms.size)] += F64(entrant.rng.below(3) - 1)
    }

    attempt(edit entrant, survey, kilograms)
  }
}

fn attempt(edit entrant: Tuner, survey: Survey, take kilograms: List<F64>) {
  stays = tensions.to_nearby_stays(survey, entrant.set.spots, kilograms) else return
  rounded = stays.map(stay => F64(stay.tension))
  entrant.attempt(survey, stays, rounded)
}
