// Why dropping the worst candidates along the way never loses one of the best.
part of ladder

// The list has this candidate, or else `limit` better ones.
spec fn accounts_for(candidates: [Candidate], other: Candidate, limit: Limit) -> Bool {
  (any listed in candidates { is_same(listed, other) })
    or candidates.count(listed => outranks(listed, other)) >= limit
}

// If what's cut off was needed to account for a candidate, all that's kept outranks that candidate.
proof fn top_accounts_for(
  before: [Candidate],
  ranked: [Candidate],
  other: Candidate,
  limit: Limit,
) {
  require is_permutation(ranked, before), is_ranked(ranked), accounts_for(before, other, limit)
  claim accounts_for(ranked[..min(ranked.size, limit)], other, limit)

  if ranked.size > limit {
    spec rest = ranked[limit..]
    if rest.find_where(listed => outranks(listed, other) or is_same(listed, other)) is some(at) {
      prove every index in 0..limit { outranks(ranked[index], other) } by {
        ranks_chain(ranked[index], ranked[limit + at], other)
      }
    }
  }
}
