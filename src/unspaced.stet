// The search for a list with no spacing.
//
// No blend keeps another out, so it only has to hold the best that it has seen so far.
part of ladder

fn search_unspaced(study: Study, margin: Length, plan: Plan, limit: Limit) -> Ladder {
  claim every candidate in result.candidates { is_eligible(candidate, study, margin, plan) }
  claim is_ranked(result.candidates) and result.spacing is none
  claim result.candidates.size == min(result.tally.qualified, limit)
  claim every other: Candidate {
    if is_eligible(other, study, margin, plan) {
      (any listed in result.candidates { listed.blend == other.blend })
        or (result.candidates.size == limit
          and every listed in result.candidates { outranks(listed, other) })
    }
  }

  var candidates = List<Candidate>(), tally = Tally {}
  var next = plan.first_blend(study.solvents.size)
  while take next is some(blend) {
    invariant every candidate in candidates { is_before(candidate.blend, next) }

    // This is what lets a stable sort by clearance alone settle the ties.
    invariant has_ties_in_order(candidates)
    invariant every other: Candidate {
      if is_eligible(other, study, margin, plan) and is_before(other.blend, next) {
        accounts_for(candidates, other, limit)
      }
    }

    next = plan.blend_after(blend, study.solvents.size)
    proof step_passes_one(plan, study.solvents.size, blend, next)
    if try_blend(blend, study, margin, edit tally) is some(candidate) {
      shortlist(edit candidates, candidate, limit)
    }
  }

  keep_best(edit candidates, limit)
  prove every other: Candidate {
    if accounts_for(candidates, other, limit) {
      (any listed in candidates { listed.blend == other.blend })
        or (candidates.size == limit and every listed in candidates { outranks(listed, other) })
    }
  }

  Ladder { candidates, tally, has_more: tally.qualified > limit }
}

// Millions may qualify, so this drops the worst as it goes.
fn shortlist(edit candidates: List<Candidate>, take added: Candidate, limit: Limit) {
  proved require has_ties_in_order(candidates)
  proved require every earlier in candidates { precedes(earlier.blend, added.blend) }
  claim has_ties_in_order(candidates)
  claim min((old candidates).size + 1, limit) <= candidates.size <= (old candidates).size + 1
  claim every kept in candidates { (old candidates).has(kept) or kept == old added }
  claim every other: Candidate {
    if accounts_for(old candidates, other, limit) or is_same(old added, other) {
      accounts_for(candidates, other, limit)
    }
  }

  candidates.push(added)
  if candidates.size / 2 >= limit { keep_best(edit candidates, limit) }
}

// The sort is stable, so ties stay in the order that they were tried.
fn keep_best(edit candidates: List<Candidate>, limit: Limit) {
  proved require has_ties_in_order(candidates)
  claim is_ranked(candidates)
  claim candidates.size == min((old candidates).size, limit)
  claim every kept in candidates { (old candidates).has(kept) }
  claim every each in old candidates {
    candidates.has(each) or every kept in candidates { not each.clearance.exceeds(kept.clearance) }
  }

  claim every other: Candidate {
    if accounts_for(old candidates, other, limit) { accounts_for(candidates, other, limit) }
  }

  candidates.sort_with((a, b) => a.clearance.exceeds(b.clearance))
  prove is_ranked(candidates)
  prove every other: Candidate {
    if accounts_for(old candidates, other, limit) {
      accounts_for(candidates[..min(candidates.size, limit)], other, limit)
    }
  } by {
    top_accounts_for(old candidates, candidates, other, limit)
  }

  candidates.truncate(limit)
}
