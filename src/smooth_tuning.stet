// The first tuning. New tensions are drawn from ones that balance exactly, and are only rounded to
// be tried.
import ./anchor_sets { AnchorSet }
import ./care { Care }
import ./contest { Round }
import ./layout { Layout }
import ./probe { Probe }
import ./sizing
import ./survey { Survey }
import ./tensions
import ./trial { Stay }
import ./tuner { Move, Tuner }

// In each pass, for each freedom. After changing one, measure README.md's rates again.
table draws_in(round: Round) -> Int {
  :first  => 30
  :second => 50
  :third  => 200
  :final  => 1500
}

pub fn search(survey: Survey, ruled_out: [List<Stay>]) -> Layout? {
  care = Care.for_sifting(survey.site.rope)
  finalists = contest.finalists(
    survey,
    care,
    enter: (set, winds) => [start(survey, set, winds)],
    draw_more: (edit entrant, round, moves) => draw_more(
      edit entrant,
      survey,
      moves,
      draws_in(round),
    ),
  )
  sizing.cheapest(survey, finalists, ruled_out, care)
}

// Starts from even tensions, and doubles them for as long as that helps.
pub fn start(survey: Survey, set: AnchorSet, winds: [Probe]) -> Tuner {
  var entrant = Tuner.new(survey.site.rope, set, winds, Round.first.goal)
  for kilograms in take tuner.doublings(survey.site.rope, set.even) {
    before = entrant.score()
    attempt(edit entrant, survey, kilograms)
    if before is not none and entrant.score() == before { break }
  }

  entrant
}

pub fn draw_more(edit entrant: Tuner, survey: Survey, moves: [Move], draws: Int) {
  for _ in 0..draws * entrant.freedoms() {
    kilograms = entrant.draw(moves) else return
    attempt(edit entrant, survey, kilograms)
  }
}

fn attempt(edit entrant: Tuner, survey: Survey, take kilograms: List<F64>) {
  var stays = tensions.to_stays(survey, entrant.set.spots, kilograms) catch _ { return }

  // Some whole tensions are the nearest for very few draws. If the goal is the cost and nothing is
  // safe yet, rounding is blurred to give those a chance. It still moves no tension by over 1 kg.
  if entrant.score() is some((broken, _, _, _)) and broken > 0.0 {
    blurred = kilograms.map(tension => tension + 0.5 * (entrant.rng.float() - 0.5))
    stays = tensions.to_stays(survey, entrant.set.spots, blurred) catch _ { return }
  }

  entrant.attempt(survey, stays, kilograms)
}
