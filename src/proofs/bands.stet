// Why each blend that qualifies is in the band of its clearance, and in no other.
part of ladder

// The clearance is at least `level` hundredths.
spec fn reaches(clearance: Distance, level: Int) -> Bool {
  10_000 * level * level * clearance.denominator <= clearance.numerator
}

spec fn is_at_level(clearance: Distance, level: Int) -> Bool {
  reaches(clearance, level) and not reaches(clearance, level + 1)
}

spec fn has_blend(band: [Packed], blend: Blend) -> Bool {
  any packed in band { packed.unpacked() == blend }
}

spec fn is_in_order(band: [Packed]) -> Bool {
  every later in 0..band.size {
    every earlier in 0..later { precedes(band[earlier].unpacked(), band[later].unpacked()) }
  }
}

// The band has just those blends before `next` that qualify at this level, in the order tried.
spec fn is_band(
  band: [Packed],
  level: Int,
  next: Blend?,
  study: Study,
  margin: Length,
  plan: Plan,
) -> Bool {
  is_in_order(band)
    and (every packed in band {
      plan.includes(packed.unpacked(), study.solvents.size) and is_before(packed.unpacked(), next)
    })
    and every other: Candidate {
      if is_eligible(other, study, margin, plan) {
        has_blend(band, other.blend)
          == (is_before(other.blend, next) and is_at_level(other.clearance, level))
      }
    }
}

proof fn higher_is_farther(a: Distance, b: Distance, level: Int) {
  require reaches(a, level), not reaches(b, level)
  claim is_farther(a, b)
}

// Any fraction for the same distance reaches the same levels.
proof fn has_one_band(a: Distance, b: Distance, own_level: Int, level: Int) {
  require not is_farther(a, b),
    not is_farther(b, a),
    is_at_level(a, own_level),
    own_level >= 0,
    level >= 0
  claim reaches(b, level) == (level <= own_level)

  if level <= own_level {
    if not reaches(b, level) { higher_is_farther(a, b, level) }
  } else if reaches(b, level) {
    spec above = own_level + 1
    higher_is_farther(b, a, above)
  }
}

proof fn band_stays(
  band: [Packed],
  level: Int,
  blend: Blend,
  next: Blend?,
  study: Study,
  margin: Length,
  plan: Plan,
) {
  require is_band(band, level, blend, study, margin, plan), is_before(blend, next)
  require every other: Candidate {
    if is_eligible(other, study, margin, plan)
        and is_before(other.blend, next)
        and not precedes(other.blend, blend) {
      not is_at_level(other.clearance, level)
    }
  }

  claim is_band(band, level, next, study, margin, plan)
}

proof fn band_takes(
  band: [Packed],
  level: Int,
  own_level: Int,
  packed: Packed,
  candidate: Candidate,
  next: Blend?,
  study: Study,
  margin: Length,
  plan: Plan,
) {
  require is_band(band, level, candidate.blend, study, margin, plan),
    is_before(candidate.blend, next)
  require plan.includes(candidate.blend, study.solvents.size), packed.unpacked() == candidate.blend
  require is_at_level(candidate.clearance, own_level), own_level >= 0, level >= 0
  require every other: Candidate {
    if is_eligible(other, study, margin, plan)
        and is_before(other.blend, next)
        and not precedes(other.blend, candidate.blend) {
      is_same(candidate, other)
    }
  }

  claim if level == own_level { is_band(band + [packed], level, next, study, margin, plan) }
  claim if level != own_level { is_band(band, level, next, study, margin, plan) }

  prove every other: Candidate {
    if is_same(candidate, other) { is_at_level(other.clearance, level) == (level == own_level) }
  } by {
    has_one_band(candidate.clearance, other.clearance, own_level, level)
  }
}
