// What both searches rely on: stepping through a plan misses no blend that qualifies, and each
// blend has one place in the ranking.
part of ladder

spec fn is_eligible(candidate: Candidate, study: Study, margin: Length, plan: Plan) -> Bool {
  plan.includes(candidate.blend, study.solvents.size) and is_sound(candidate, study, margin)
}

// The search has passed this blend, if `next` is the one that it's about to try.
spec fn is_before(blend: Blend, next: Blend?) -> Bool {
  if next is some(coming) { precedes(blend, coming) } else { true }
}

// One distance can be written as several fractions.
spec fn are_tied(a: Candidate, b: Candidate) -> Bool {
  not is_farther(a.clearance, b.clearance) and not is_farther(b.clearance, a.clearance)
}

spec fn is_same(a: Candidate, b: Candidate) -> Bool { a.blend == b.blend and are_tied(a, b) }

spec fn has_ties_in_order(candidates: [Candidate]) -> Bool {
  every later in 0..candidates.size {
    every earlier in 0..later {
      if are_tied(candidates[earlier], candidates[later]) {
        precedes(candidates[earlier].blend, candidates[later].blend)
      }
    }
  }
}

// None of the plan's blends lies between one blend and the next, but that blend itself.
proof fn step_passes_one(plan: Plan, solvent_count: Size, blend: Blend, next: Blend?) {
  require plan.includes(blend, solvent_count)
  require every other: Blend {
    if plan.includes(other, solvent_count) and precedes(blend, other) { not is_before(other, next) }
  }

  claim every other: Candidate {
    if plan.includes(other.blend, solvent_count)
        and is_before(other.blend, next)
        and not precedes(other.blend, blend) {
      other.blend == blend
    }
  } by {
    // Neither of the two blends precedes the other, so they're the same.
    blends.order_is_total(plan, solvent_count, blend, other.blend)
  }
}

// This is the blend's candidate, and is none only if the blend doesn't qualify.
spec fn is_outcome(outcome: Candidate?, blend: Blend, study: Study, margin: Length) -> Bool {
  (if outcome is some(candidate) {
    candidate.blend == blend and is_sound(candidate, study, margin)
  })
    and every other: Candidate {
      if other.blend == blend and is_sound(other, study, margin) {
        outcome is some(candidate) and is_same(candidate, other)
      }
    }
}

proof fn verdict_decides(
  study: Study,
  margin: Length,
  blend: Blend,
  point: Point,
  verdict: Verdict,
) {
  require blends.is_average(point, blend, study.solvents)
  require verdict == judge(study, point, margin)

  claim every other: Candidate {
    if other.blend == blend and is_sound(other, study, margin) {
      verdict is :qualifies(clearance) and is_same(Candidate { blend, point, clearance }, other)
    }
  } by {
    prove other.point == point
    if verdict is :qualifies(clearance) {
      clearance_is_least(point, study.paint, clearance, other.clearance)
      clearance_is_least(point, study.paint, other.clearance, clearance)
    }
  }
}

proof fn clearance_is_least(point: Point, paint: Region, a: Distance, b: Distance) {
  require is_clearance(point, paint, a), is_clearance(point, paint, b)
  claim not is_farther(a, b)

  prove every index in 0..paint.corners.size {
    every place: Fraction {
      if teas.excess(point, paint.edge(index), place, b) == 0 { not is_farther(a, b) }
    }
  } by {
    teas.fractions_chain(
      b.numerator,
      b.denominator,
      teas.ruler(point, paint.edge(index), place),
      4 * place.whole * place.whole,
      a.numerator,
      a.denominator,
    )
  }
}

proof fn ranks_chain(a: Candidate, b: Candidate, c: Candidate) {
  require outranks(a, b), outranks(b, c) or is_same(b, c)
  claim outranks(a, c)
}

// A recipe has one clearance, so it can't outrank itself.
proof fn ranked_has_no_repeats(candidates: [Candidate], study: Study, margin: Length) {
  require is_ranked(candidates), every each in candidates { is_sound(each, study, margin) }
  claim has_no_repeats(candidates)

  prove every later in 0..candidates.size {
    every earlier in 0..later { candidates[earlier].blend != candidates[later].blend }
  } by {
    spec a = candidates[earlier]
    spec b = candidates[later]
    if a.blend == b.blend {
      clearance_is_least(a.point, study.paint, a.clearance, b.clearance)
    }
  }
}
