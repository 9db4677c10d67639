// Why going down the bands settles the blends in the order of their ranks.
part of ladder

spec fn is_well_spaced(candidates: [Candidate], study: Study, spacing: Length) -> Bool {
  is_ranked(candidates)
    and is_spaced(candidates, spacing)
    and every listed in candidates { not is_near_patch(listed.point, study, spacing) }
}

spec fn is_settled(
  other: Candidate,
  candidates: [Candidate],
  study: Study,
  spacing: Length,
) -> Bool {
  (any listed in candidates { listed.blend == other.blend })
    or is_crowded_out(other, candidates, study, spacing)
}

spec fn all_outrank(candidates: [Candidate], other: Candidate) -> Bool {
  every listed in candidates { outranks(listed, other) }
}

// Whatever isn't settled yet ranks below the whole list, and is still to come: either it's waiting
// in this band, or it's in a lower one.
spec fn has_settled(
  candidates: [Candidate],
  level: Int,
  waiting: [Candidate],
  study: Study,
  margin: Length,
  plan: Plan,
  spacing: Length,
) -> Bool {
  every other: Candidate {
    if is_eligible(other, study, margin, plan)
        and not is_settled(other, candidates, study, spacing) {
      all_outrank(candidates, other)
        and (not reaches(other.clearance, level)
          or any each in waiting { each.blend == other.blend })
    }
  }
}

// The places taken are those of the patches and the list.
spec fn mirrors(taken: Taken, candidates: [Candidate], study: Study) -> Bool {
  every place: Point {
    taken.has(place)
      == (is_patched(place, study) or any listed in candidates { listed.point == place })
  }
}

spec fn is_blocked(point: Point, taken: Taken) -> Bool {
  any place: Point { taken.has(place) and are_within(point, place, taken.spacing) }
}

// The candidates are from the band, and include all of it that isn't near a place that's taken.
spec fn unpacks(
  candidates: [Candidate],
  band: [Packed],
  study: Study,
  margin: Length,
  taken: Taken,
) -> Bool {
  (every each in candidates {
    is_sound(each, study, margin) and has_blend(band, each.blend)
  })
    and every other: Candidate {
      if is_sound(other, study, margin) and has_blend(band, other.blend) {
        is_blocked(other.point, taken) or any each in candidates { each.blend == other.blend }
      }
    }
}

proof fn blend_decides(a: Candidate, b: Candidate, study: Study, margin: Length) {
  require is_sound(a, study, margin), is_sound(b, study, margin), a.blend == b.blend
  claim a.point == b.point and is_same(a, b)

  prove a.point == b.point

  clearance_is_least(a.point, study.paint, a.clearance, b.clearance)
}

// For a blend that ranks below the whole list, being near a place that's taken settles it.
proof fn blocked_is_settled(other: Candidate, candidates: [Candidate], taken: Taken, study: Study) {
  require mirrors(taken, candidates, study),
    all_outrank(candidates, other),
    is_blocked(other.point, taken)
  claim is_crowded_out(other, candidates, study, taken.spacing)
}

proof fn unblocked_is_clear(point: Point, candidates: [Candidate], taken: Taken, study: Study) {
  require mirrors(taken, candidates, study), not is_blocked(point, taken)
  claim not is_near_patch(point, study, taken.spacing)
  claim every listed in candidates {
    not are_within(point, listed.point, taken.spacing) and listed.point != point
  }
}

proof fn band_opens(
  candidates: [Candidate],
  taken: Taken,
  band: [Packed],
  ranked: [Candidate],
  level: Int,
  study: Study,
  margin: Length,
  plan: Plan,
) {
  require mirrors(taken, candidates, study), is_band(band, level, none, study, margin, plan)
  require unpacks(ranked, band, study, margin, taken)
  require has_settled(candidates, level + 1, [], study, margin, plan, taken.spacing)

  claim every each in ranked {
    is_eligible(each, study, margin, plan) and reaches(each.clearance, level)
  }

  claim has_settled(candidates, level, ranked, study, margin, plan, taken.spacing)

  prove every other: Candidate {
    if all_outrank(candidates, other) and is_blocked(other.point, taken) {
      is_crowded_out(other, candidates, study, taken.spacing)
    }
  }
}

proof fn step_settles_one(
  candidates: [Candidate],
  taken: Taken,
  ranked: [Candidate],
  index: Int,
  level: Int,
  study: Study,
  margin: Length,
  plan: Plan,
) {
  require 0 <= index < ranked.size, is_ranked(ranked), mirrors(taken, candidates, study)
  require every each in ranked {
    is_eligible(each, study, margin, plan) and reaches(each.clearance, level)
  }

  require every listed in candidates { is_eligible(listed, study, margin, plan) }
  require is_well_spaced(candidates, study, taken.spacing)
  require has_settled(candidates, level, ranked[index..], study, margin, plan, taken.spacing)

  claim if is_blocked(ranked[index].point, taken) {
    has_settled(candidates, level, ranked[index + 1..], study, margin, plan, taken.spacing)
  } else {
    is_well_spaced(candidates + [ranked[index]], study, taken.spacing)
      and has_settled(
        candidates + [ranked[index]],
        level,
        ranked[index + 1..],
        study,
        margin,
        plan,
        taken.spacing,
      )
  }

  spec first = ranked[index]
  if is_blocked(first.point, taken) {
    prove every other: Candidate {
      if is_sound(other, study, margin)
          and other.blend == first.blend
          and all_outrank(candidates, other) {
        is_crowded_out(other, candidates, study, taken.spacing)
      }
    } by {
      blend_decides(first, other, study, margin)
      blocked_is_settled(other, candidates, taken, study)
    }
  } else {
    unblocked_is_clear(first.point, candidates, taken, study)
    prove every listed in candidates { listed.blend != first.blend }
    prove all_outrank(candidates, first)
    prove every other: Candidate {
      if not reaches(other.clearance, level) { outranks(first, other) }
    } by {
      higher_is_farther(first.clearance, other.clearance, level)
    }

    prove every other: Candidate {
      every later in index + 1..ranked.size {
        if is_sound(other, study, margin) and ranked[later].blend == other.blend {
          outranks(first, other)
        }
      }
    } by {
      ranks_chain(first, ranked[later], other)
    }
  }
}
