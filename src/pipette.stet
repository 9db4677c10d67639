// Turns a blend's percentages into amounts to measure out.
part proofs/pipette

import ./blends { Blend, Part, Solvent }
import ./teas { Point }

// How many millilitres to mix of each blend.
pub type Batch = Int where 1 <= it <= 500

// The pipette is marked in tenths.
pub type Millilitres = Decimal(1)

// `solvent` is a position in the user's list.
pub data Portion { solvent: Size, amount: Millilitres }

// Each of the blend's percentages of the batch is a whole number of tenths.
pub spec fn is_measurable(blend: Blend, batch: Int) -> Bool {
  every part in blend.parts { part.percent * batch * 10 % 100 == 0 }
}

// The solvents are in the same order, and each amount is exactly its percentage of the batch.
pub spec fn is_scaled(portions: [Portion], parts: [Part], batch: Int) -> Bool {
  portions.size == parts.size and every index in 0..parts.size {
    portions[index].solvent == parts[index].solvent
      and portions[index].amount.units * 10 == parts[index].percent * batch
  }
}

// Mixing the portions gives a liquid at this point. Shares are in hundredths, of 100 ticks each.
pub spec fn mixes_to(portions: [Portion], point: Point, solvents: [Solvent]) -> Bool {
  volume = portions.sum(portion => portion.amount.units)
  (every portion in portions { portion.solvent < solvents.size })
    and point.polar * volume
      == 100 * portions.sum(each => each.amount.units * solvents[each.solvent].shares.polar.units)
    and point.hydrogen * volume
      == 100
        * portions.sum(each => each.amount.units * solvents[each.solvent].shares.hydrogen.units)
}

// This is none if an amount would fall between the pipette's marks. Rounding it would make another
// mixture, which might be within the margin or miss the varnish.
pub fn measure(blend: Blend, batch: Batch) -> List<Portion>? {
  claim never panics
  claim (result is not none) == is_measurable(blend, batch)
  claim if result is some(portions) { is_scaled(portions, blend.parts, batch) }
  claim if result is some(portions) {
    every portion in portions { portion.amount >= 0.1 }
  }

  claim if result is some(portions) {
    portions.sum(portion => portion.amount.units) == batch * 10
  } by {
    if result is some(measured) { total_scales(measured, blend.parts, batch) }
  }

  if not can_measure(blend, batch) { return none }
  blend.parts.map(part => {
    Portion { solvent: part.solvent, amount: Millilitres.units(hundredths(part, batch) / 10) }
  })
}

// What goes on the painting is at the very place that was judged.
pub proof fn amounts_make_the_mixture(
  blend: Blend,
  batch: Batch,
  point: Point,
  solvents: [Solvent],
) {
  require blends.is_average(point, blend, solvents)
  claim if measure(blend, batch) is some(portions) { mixes_to(portions, point, solvents) }

  if measure(blend, batch) is some(portions) {
    shares_scale(portions, blend.parts, batch, solvents)
  }
}

// The smallest batch, from `least` up, at which all of the blends can be measured.
pub fn smallest_batch(listed: [Blend], least: Batch) -> Batch {
  claim never panics
  claim result >= least and every blend in listed { is_measurable(blend, result) }
  claim every smaller in least..result {
    any blend in listed { not is_measurable(blend, smaller) }
  }

  // Any multiple of 10 will do, so this stays within a Batch's range.
  var batch: Batch = least
  while not listed.all(blend => can_measure(blend, batch)) { batch += 1 }
  batch
}

fn can_measure(blend: Blend, batch: Batch) -> Bool {
  blend.parts.all(part => hundredths(part, batch) % 10 == 0)
}

// A percentage of a number of millilitres is a number of hundredths of one.
fn hundredths(part: Part, batch: Batch) -> Int { part.percent * batch }
