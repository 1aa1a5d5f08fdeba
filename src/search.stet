// Decides which of the three searches run for a site, and whose layout is taken. None of them is
// trusted: plan.stet checks whichever layout is chosen.
import ./layout { Layout }
import ./site { Site }
import ./smooth_tuning
import ./stepping
import ./survey { Survey }
import ./trial { Fault, Stay }
import ./whole_tuning

// How many of the layouts that stepping tried broke each rule.
pub data NoLayout { rejected: Map<Fault, Int> }

// The first tuning always runs. Each later search runs if nothing has been found yet, and otherwise
// only for the sites where it's worth its time.
pub fn choose(survey: Survey, ruled_out: [List<Stay>]) -> Layout {
  // A later search never loses a layout, or adds a sandbag to it.
  claim if smooth_tuning.search(survey, ruled_out) is some(floor) {
    succeeds and result.bags() <= floor.bags()
  }

  // The same goes for stepping's layout, wherever stepping runs.
  claim if stepping.search(survey, ruled_out).best is some(floor) {
    succeeds
      and (if survey.site.rope.tolerance == 0 or smooth_tuning.search(survey, ruled_out) is none {
        result.bags() <= floor.bags()
      })
  }

  var best = smooth_tuning.search(survey, ruled_out), rejected = Map<Fault, Int>()
  if best is none or is_worth_stepping(survey.site) {
    stepped = stepping.search(survey, ruled_out)
    (best, rejected) = (unless_dearer(stepped.best, best), stepped.rejected)
  }

  if best is none or is_worth_tuning_again(survey.site) {
    best = if_fewer_bags(whole_tuning.search(survey, ruled_out), best)
  }

  best else fail NoLayout { rejected }
}

// Tuning nearly always does as well as stepping, but it draws its tensions by chance, so stepping
// backs it up. With ranges that would take too long.
fn is_worth_stepping(on: Site) -> Bool { not on.rope.has_ranges() }

// The second tuning finds most of what the others miss, but takes about as long again. These are
// the sites that they miss most often.
fn is_worth_tuning_again(on: Site) -> Bool {
  on.required.size >= 2 and on.rope.max_count >= 5 and not on.rope.has_ranges()
}

// Each of these takes a new layout in place of the best so far, or if there's none so far.
fn unless_dearer(new: Layout?, best: Layout?) -> Layout? {
  (some(found), some(kept)) = (new, best) else return new else best
  if kept.cost() < found.cost() { kept } else { found }
}

fn if_fewer_bags(new: Layout?, best: Layout?) -> Layout? {
  (some(found), some(kept)) = (new, best) else return new else best
  if found.bags() < kept.bags() { found } else { kept }
}
