// The search for a list whose mixtures are spaced apart.
//
// One good blend can crowd out millions, so none can be dropped until the better ones are settled.
// They're all kept, packed small, in a band for each hundredth of clearance. The bands are then
// unpacked and ranked one at a time, from the top, until the list is full.
part of ladder

// No clearance is more than a side, which is 100.00 long.
const band_count = 10_001

fn search_spaced(
  study: Study,
  margin: Length,
  plan: Plan,
  limit: Limit,
  spacing: Length,
) -> Ladder {
  claim every candidate in result.candidates { is_eligible(candidate, study, margin, plan) }
  claim is_well_spaced(result.candidates, study, spacing)
  claim result.candidates.size <= limit and result.spacing == spacing
  claim every other: Candidate {
    if is_eligible(other, study, margin, plan) {
      result.tally.qualified > 0
        and (is_settled(other, result.candidates, study, spacing)
          or (result.candidates.size == limit and all_outrank(result.candidates, other)))
    }
  }

  (bands, tally) = sort_into_bands(study, margin, plan)
  var candidates = List<Candidate>(), taken = taken_by_patches(study, spacing)
  for level in reverse 0..band_count {
    invariant taken.spacing == spacing and mirrors(taken, candidates, study)

    // Whatever isn't settled yet is in a band that's still to come.
    invariant has_settled(candidates, level, [], study, margin, plan, spacing)

    ranked = ranked_in(bands[level], study, margin, taken)

    // The higher bands are settled, so this one's blends are all that's left at its level.
    proof band_opens(candidates, taken, bands[level], ranked, level, study, margin, plan)
    for index, candidate in ranked {
      // This is why the list can stop as soon as it's full: all that's left ranks below it.
      invariant has_settled(candidates, level, ranked[index..], study, margin, plan, spacing)

      proof step_settles_one(candidates, taken, ranked, index, level, study, margin, plan)
      if taken.is_near(candidate.point) { continue }
      if candidates.size == limit { return Ladder { candidates, tally, spacing, has_more: true } }
      taken.add(candidate.point)
      candidates.push(candidate)
    }
  }

  Ladder { candidates, tally, spacing }
}

fn taken_by_patches(study: Study, spacing: Length) -> Taken {
  claim result.spacing == spacing
  claim every place: Point { result.has(place) == is_patched(place, study) }

  var taken = Taken(spacing)
  for index, patch in study.patches {
    invariant every place: Point {
      taken.has(place) == any done in 0..index {
        blends.is_average(place, study.patches[done], study.solvents)
      }
    }

    taken.add(patch.position(study.solvents))
  }

  taken
}

fn sort_into_bands(study: Study, margin: Length, plan: Plan) -> (List<List<Packed>>, Tally) {
  claim result.0.size == band_count
  claim every level in 0..band_count { is_band(result.0[level], level, none, study, margin, plan) }
  claim every other: Candidate {
    if is_eligible(other, study, margin, plan) {
      result.1.qualified > 0 and not reaches(other.clearance, band_count)
    }
  }

  var bands = List.filled(band_count, List<Packed>()), tally = Tally {}
  var next = plan.first_blend(study.solvents.size)
  while take next is some(blend) {
    invariant bands.size == band_count and tally.qualified >= 0
    invariant if next is some(coming) { plan.includes(coming, study.solvents.size) }
    invariant every level in 0..band_count {
      is_band(bands[level], level, next, study, margin, plan)
    }

    invariant every other: Candidate {
      if is_eligible(other, study, margin, plan) and is_before(other.blend, next) {
        tally.qualified > 0 and not reaches(other.clearance, band_count)
      }
    }

    next = plan.blend_after(blend, study.solvents.size)
    proof step_passes_one(plan, study.solvents.size, blend, next)
    spec before = bands
    spec tried = blend
    if try_blend(blend, study, margin, edit tally) is some(candidate) {
      own_level = candidate.clearance.rounded_down().units
      packed = candidate.blend.packed()
      bands[own_level].push(packed)
      prove every level in 0..band_count {
        is_band(bands[level], level, next, study, margin, plan)
      } by {
        band_takes(before[level], level, own_level, packed, candidate, next, study, margin, plan)
      }

      prove every other: Candidate {
        if is_same(candidate, other) { not reaches(other.clearance, band_count) }
      } by {
        has_one_band(candidate.clearance, other.clearance, own_level, band_count)
      }
    } else {
      prove every level in 0..band_count {
        is_band(bands[level], level, next, study, margin, plan)
      } by {
        band_stays(bands[level], level, tried, next, study, margin, plan)
      }
    }
  }

  (bands, tally)
}

// Most of a band is usually crowded out already, and needn't be measured again or sorted.
fn ranked_in(band: [Packed], study: Study, margin: Length, taken: Taken) -> List<Candidate> {
  proved require is_in_order(band)
  claim is_ranked(result) and unpacks(result, band, study, margin, taken)

  var candidates = List<Candidate>()
  for index, packed in band {
    invariant unpacks(candidates, band[..index], study, margin, taken)
    invariant has_ties_in_order(candidates)

    blend = packed.unpacked()
    point = blend.position(study.solvents)
    if taken.is_near(point) { continue }
    :qualifies(clearance) = judge(study, point, margin) else panic("a band's blends all qualify")
    candidates.push(Candidate { blend, point, clearance })
  }

  candidates.sort_with((a, b) => a.clearance.exceeds(b.clearance))
  candidates
}
