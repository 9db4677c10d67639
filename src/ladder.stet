// The list of candidates for trial patches: which blends are on it, and in what order. The two
// searches that make it are in unspaced.stet and spaced.stet.
part unspaced, spaced, proofs/search, proofs/unspaced, proofs/bands, proofs/spaced

import ./blends { Blend, Packed, Plan, precedes }
import ./judging { Tally, Verdict, is_beyond, judge, spares }
import ./region { Region, is_clearance, is_inside, is_outside }
import ./study { Study }
import ./taken { Taken }
import ./teas { Distance, Fraction, Length, Point, are_within, is_farther }

pub data Candidate { blend: Blend, point: Point, clearance: Distance }

pub spec fn is_sound(candidate: Candidate, study: Study, margin: Length) -> Bool {
  blends.is_average(candidate.point, candidate.blend, study.solvents)
    and is_inside(candidate.point, study.varnish)
    and is_outside(candidate.point, study.paint)
    and is_beyond(candidate.point, study.paint, margin)
    and is_clearance(candidate.point, study.paint, candidate.clearance)
}

// More clearance comes first, and a tie goes to the blend that's tried first.
pub spec fn outranks(a: Candidate, b: Candidate) -> Bool {
  is_farther(a.clearance, b.clearance)
    or (not is_farther(b.clearance, a.clearance) and precedes(a.blend, b.blend))
}

pub spec fn is_ranked(candidates: [Candidate]) -> Bool {
  every later in 0..candidates.size {
    every earlier in 0..later { outranks(candidates[earlier], candidates[later]) }
  }
}

pub spec fn has_no_repeats(candidates: [Candidate]) -> Bool {
  every later in 0..candidates.size {
    every earlier in 0..later { candidates[earlier].blend != candidates[later].blend }
  }
}

pub spec fn is_spaced(candidates: [Candidate], spacing: Length) -> Bool {
  every later in 0..candidates.size {
    every earlier in 0..later {
      not are_within(candidates[later].point, candidates[earlier].point, spacing)
    }
  }
}

pub spec fn is_near_patch(point: Point, study: Study, spacing: Length) -> Bool {
  any place: Point {
    is_patched(place, study) and are_within(point, place, spacing)
  }
}

pub spec fn is_patched(place: Point, study: Study) -> Bool {
  any patch in study.patches { blends.is_average(place, patch, study.solvents) }
}

pub spec fn is_crowded_out(
  other: Candidate,
  candidates: [Candidate],
  study: Study,
  spacing: Length,
) -> Bool {
  is_near_patch(other.point, study, spacing) or any listed in candidates {
    outranks(listed, other) and are_within(other.point, listed.point, spacing)
  }
}

pub type Limit = Int where it >= 1, "has to be at least 1"

pub data Ladder {
  candidates: List<Candidate>,
  tally: Tally,
  spacing: Length? = none,
  has_more: Bool = false,  // a larger limit would list more
}

// Finds the `limit` candidates that have the most clearance, among those that the spacing allows.
pub fn search(
  study: Study,
  margin: Length,
  plan: Plan,
  limit: Limit,
  spacing: Length? = none,
) -> Ladder {
  claim every candidate in result.candidates { is_sound(candidate, study, margin) }
  claim every candidate in result.candidates { plan.includes(candidate.blend, study.solvents.size) }
  claim every candidate in result.candidates { spares(candidate.point, study.paint, margin) } by {
    judging.outline_shields(candidate.point, study.paint, margin)
  }

  claim has_no_repeats(result.candidates) by {
    ranked_has_no_repeats(result.candidates, study, margin)
  }

  claim is_ranked(result.candidates)
  claim result.candidates.size <= limit
  claim if spacing is some(asked) { result.spacing == asked }
  claim if spacing is none {
    if study.patches.is_empty() { result.spacing is none } else { result.spacing == 0 }
  }

  claim if result.spacing is none { result.candidates.size == min(result.tally.qualified, limit) }
  claim if result.spacing is some(gap) {
    is_spaced(result.candidates, gap)
      and every listed in result.candidates { not is_near_patch(listed.point, study, gap) }
  }

  // A blend that qualifies is only left out if it's crowded out, or the list is full of better
  // ones.
  claim every other: Candidate {
    if plan.includes(other.blend, study.solvents.size) and is_sound(other, study, margin) {
      (any listed in result.candidates { listed.blend == other.blend })
        or (result.spacing is some(gap) and is_crowded_out(other, result.candidates, study, gap))
        or (result.candidates.size == limit
          and every listed in result.candidates { outranks(listed, other) })
    }
  }

  // The report goes by this count to tell "no new mixture" from "no mixture qualifies".
  claim every other: Candidate {
    if plan.includes(other.blend, study.solvents.size) and is_sound(other, study, margin) {
      result.tally.qualified > 0
    }
  }

  match spacing_in_force(spacing, study) {
    some(gap) => search_spaced(study, margin, plan, limit, gap)
    none => search_unspaced(study, margin, plan, limit)
  }
}

// A mixture that has had its patch shouldn't be offered again, even if no spacing was asked for. A
// spacing of 0 is the least that keeps it off the list.
fn spacing_in_force(asked: Length?, study: Study) -> Length? {
  if asked is none and not study.patches.is_empty() { 0 } else { asked }
}

// One step of either search. It counts the blend's verdict, and is none unless it qualifies.
// It's inline because a call for each blend adds up to 5% to a search's instructions.
inline fn try_blend(
  take blend: Blend,
  study: Study,
  margin: Length,
  edit tally: Tally,
) -> Candidate? {
  claim tally.qualified == (old tally).qualified + if result is none { 0 } else { 1 }
  claim is_outcome(result, old blend, study, margin)

  point = blend.position(study.solvents)
  verdict = judge(study, point, margin)
  proof verdict_decides(study, margin, blend, point, verdict)
  tally.count(verdict)
  :qualifies(clearance) = verdict else return none
  Candidate { blend, point, clearance }
}
