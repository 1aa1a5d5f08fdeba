// Improves the tensions for one set of anchors. It keeps those that it has tried, and draws new
// ones near the best of them. A broken rule only worsens a score, by how badly it's broken, so this
// can find its way into a range of safe tensions that's just 1 kg wide.
//
// smooth_tuning.stet and whole_tuning.stet each drive it, with their own way to round a draw.
import random
import ./anchor_sets { AnchorSet }
import ./care { Care }
import ./probe { Probe }
import ./site { Rope }
import ./strain { Strain }
import ./survey { Survey }
import ./tensions
import ./trial { Stay }

const leader_count = 8  // how many of the best attempts new ones are drawn from

// A check can unseat the best attempt, and then the next one needs a check. On a pole that barely
// stands, that could go on through all of them, so each pass stops after this many.
const max_checks = 4

// A layout that nearly keeps the rules may yet be tuned to keep them. So until the end it can beat
// a dearer one, and passing a limit by 1% counts as `penalty` percent more ballast.
pub type Goal =
  | ballast(penalty: F64)  // Unrounded ballast is easier to follow downhill than whole bags are.
  | bags(penalty: F64)     // Ties go to the layout whose anchors are nearest to saving a bag.
  | cost                   // This is the order of layout.Cost, among layouts that keep the rules.

// A change to each rope's tension that leaves the pole balanced.
pub type Move = List<F64>

// Lower is better: how badly the rules are broken, then the ballast, the ropes and a tie-break.
pub type Score = (F64, F64, Int, F64)

data Attempt {
  kilograms: List<F64>,  // The stays have these rounded.
  stays: List<Stay>,
  strain: Strain,  // in at least the tuner's first `probe_count` probes
  probe_count: Size = 0,
}

pub type Tuner {
  pub readonly set: AnchorSet,
  probes: List<Probe>,
  goal: Goal,
  care: Care,
  ranking: List<(Score, Attempt)> = [],  // best first, without those that failed outright
  pub readonly tried: Set<List<Stay>> = Set(),
  pub rng: random.Rng = random.new(0),  // The seed is fixed, so a site always gets the same plan.
}

// Every set of anchors gets a tuner, so each begins by sifting.
pub fn Tuner.new(rope: Rope, set: AnchorSet, winds: [Probe], goal: Goal) -> Tuner {
  probes = probe.tight_and_loose(rope, set.spots.size, winds)
  Tuner { set, probes, goal, care: Care.for_sifting(rope) }
}

// The tensions for a tuner's first attempts: `start`, and then twice as much each time.
pub fn doublings(rope: Rope, start: [F64]) -> List<List<F64>> {
  var found = List<List<F64>>(), kilograms = copy start
  while kilograms.all(tension => tension < 2.0 * F64(rope.safe_load)) {
    found.push(kilograms)
    for edit tension in kilograms { tension *= 2.0 }
  }

  found
}

pub fn Tuner.score(self) -> Score? { @ranking.first().map(((score, _)) => score) }

// These may still break a rule.
pub fn Tuner.best(self) -> List<Stay>? { @ranking.first().map(((_, leader)) => leader.stays) }

// Every rope after the second adds a way to vary the tensions.
pub fn Tuner.freedoms(self) -> Int { @set.spots.size - 2 }

// Each pass has `draw_more` attempt more tensions, and then checks the best in all of `winds`.
pub fn Tuner.improve(
  edit self,
  survey: Survey,
  goal: Goal,
  passes: Int,
  winds: [Probe],
  care: Care,
  draw_more: fn(edit Tuner, [Move]),
) {
  (@goal, @care) = (goal, care)
  for edit entry in @ranking { entry.0 = goal.score(survey, entry.1) }
  @ranking.sort_by(((score, _)) => score)
  @update_leaders(survey)

  moves = [@set.even] + tensions.shifts(survey, @set.spots)
  var checked = Set<List<Stay>>()
  for _ in 0..passes {
    draw_more(edit self, moves)
    for _ in 0..max_checks {
      stays = @best() else return
      if not checked.add(stays) { break }
      @probes.append(probe.hardest(survey, stays, winds, @ranking[0].1.strain, @care))
      @update_leaders(survey)
    }
  }
}

// Keeps just the probes that decide the leaders' strains, which makes each draw quicker.
pub fn Tuner.drop_idle_probes(edit self, survey: Survey) {
  leaders = @ranking.first_items(leader_count).map(((_, leader)) => leader.stays)
  deciding = leaders.flat_map(stays => probe.deciding(survey, stays, @probes, @care))
  @probes.retain(each => each.is_reserve or deciding.has(each))
  for edit entry in @ranking { entry.1.probe_count = 0 }
}

// Returns tensions near a leader's, which balance if all the attempts do. Returns none if every
// attempt has failed outright.
pub fn Tuner.draw(edit self, moves: [Move]) -> List<F64>? {
  leaders = min(leader_count, @ranking.size)
  if leaders == 0 { return none }
  var kilograms = copy @ranking[min(@rng.below(leaders), @rng.below(leaders))].1.kilograms
  var step = 0.5
  if @rng.chance(0.5) {
    // Going the way from a worse attempt to a better one follows a valley, however narrow it is.
    (a, b) = (@rng.below(leaders), @rng.below(min(2 * leader_count, @ranking.size)))
    times = 2.0 * @rng.float()
    add_scaled(edit kilograms, @ranking[min(a, b)].1.kilograms, times)
    add_scaled(edit kilograms, @ranking[max(a, b)].1.kilograms, -times)
  } else {
    // Each order of size is as likely, from half a kilogram up to the whole tension.
    tightest = kilograms.max() else panic("there are ropes")
    step *= (2.0 * tightest + 1.0).pow(@rng.float())
  }

  for _ in 0..2 {
    add_scaled(edit kilograms, moves[@rng.below(moves.size)], step * (2.0 * @rng.float() - 1.0))
  }

  kilograms
}

fn add_scaled(edit kilograms: [F64], change: [F64], times: F64) {
  for i, edit tension in kilograms { tension += times * change[i] }
}

// Tries these stays, unless it has already. Later draws near them start from `kilograms`.
pub fn Tuner.attempt(edit self, survey: Survey, take stays: List<Stay>, take kilograms: List<F64>) {
  if not @tried.add(stays) { return }
  @rank(survey, Attempt { kilograms, strain: Strain.zero(stays.size), stays })
}

// Another probe can only add to a strain, so the other attempts needn't meet it until they lead.
fn Tuner.update_leaders(edit self, survey: Survey) {
  loop {
    leaders = @ranking.first_items(leader_count)
    stale = leaders.find_where(((_, leader)) => leader.probe_count < @probes.size) else return
    @rank(survey, @ranking.remove(stale).1)
  }
}

// Tries an attempt in the probes that it hasn't met, and puts it in its place among the others.
fn Tuner.rank(edit self, survey: Survey, take entry: Attempt) {
  found = probe.measure(survey, entry.stays, @probes[entry.probe_count..], @care) else return
  entry.strain.include(found)
  entry.probe_count = @probes.size
  score = @goal.score(survey, entry)
  @ranking.insert(@ranking.partition_point(((other, _)) => other <= score), (score, entry))
}

fn Goal.score(self, survey: Survey, entry: Attempt) -> Score {
  Strain { bags, lean, load, sag } = entry.strain
  var broken = excess(lean) + excess(load) + excess(sag)
  for i, stay in entry.stays {
    if survey.site.spots[stay.spot].max_bags is some(most) { broken += excess(bags[i] / F64(most)) }
  }

  whole = bags.sum(each => each.ceil())
  last_bags = bags.sum(each => (each + 1.0 - each.ceil()).sqrt())
  match self {
    :ballast(penalty) => (0.0, bags.sum().ln() + penalty * broken, bags.size, lean)
    :bags(penalty) => (0.0, whole.ln() + penalty * broken, bags.size, last_bags)
    :cost => (broken, whole, bags.size, lean)
  }
}

fn excess(share: F64) -> F64 { max(share, 1.0).ln() }
