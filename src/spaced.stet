// The search for a list whose mixtures are spaced apart.
//
// One good blend can crowd out millions, so none can be dropped until the better ones are settled.
// They're all kept, packed small, in a band for each hundredth of clearance. The bands are then
// unpacked and ranked one at a time, from the top, until the list is full.
part of ladder

// No clearance is more than a side, which is 100.00 long.
const band_count = 10_001

fn search_spaced(
  study: Study,
  margin: Length,
  plan: Plan,
  limit: Limit,
  spacing: Length,
) -> Ladder {
  (bands, tally) = sort_into_bands(study, margin, plan)
  var candidates = List<Candidate>(), taken = taken_by_patches(study, spacing)
  for level in reverse 0..band_count {
    for candidate in ranked_in(bands[level], study, margin, taken) {
      if taken.is_near(candidate.point) { continue }
      if candidates.size == limit { return Ladder { candidates, tally, spacing, has_more: true } }
      taken.add(candidate.point)
      candidates.push(candidate)
    }
  }

  Ladder { candidates, tally, spacing }
}

fn taken_by_patches(study: Study, spacing: Length) -> Taken {
  var taken = Taken(spacing)
  for patch in study.patches { taken.add(patch.position(study.solvents)) }
  taken
}

fn sort_into_bands(study: Study, margin: Length, plan: Plan) -> (List<List<Packed>>, Tally) {
  var bands = List.filled(band_count, List<Packed>()), tally = Tally {}
  var next = plan.first_blend(study.solvents.size)
  while take next is some(blend) {
    next = plan.blend_after(blend, study.solvents.size)
    verdict = study.judge(blend.position(study.solvents), margin)
    tally.count(verdict)
    if verdict is :qualifies(clearance) {
      bands[clearance.rounded_down().units].push(blend.packed())
    }
  }

  (bands, tally)
}

// Most of a band is usually crowded out already, and needn't be measured again or sorted.
fn ranked_in(band: [Packed], study: Study, margin: Length, taken: Taken) -> List<Candidate> {
  var candidates = List<Candidate>()
  for packed in band {
    blend = packed.unpacked()
    point = blend.position(study.solvents)
    if taken.is_near(point) { continue }
    :qualifies(clearance) = study.judge(point, margin) else panic("a band's blends all qualify")
    candidates.push(Candidate { blend, point, clearance })
  }

  candidates.sort_with((a, b) => a.clearance.exceeds(b.clearance))
  candidates
}
