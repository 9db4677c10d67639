// Turns a blend's percentages into amounts to measure out.
import ./blends { Blend, Part }

// How many millilitres to mix of each blend.
pub type Batch = Int where 1 <= it <= 500

// The pipette is marked in tenths.
pub type Millilitres = Decimal(1)

// `solvent` is a position in the user's list.
pub data Portion { solvent: Size, amount: Millilitres }

// This is none if an amount would fall between the pipette's marks. Rounding it would make another
// mixture, which might be within the margin or miss the varnish.
pub fn measure(blend: Blend, batch: Batch) -> List<Portion>? {
  if not can_measure(blend, batch) { return none }
  blend.parts.map(part => {
    Portion { solvent: part.solvent, amount: Millilitres.units(hundredths(part, batch) / 10) }
  })
}

// The smallest batch, from `least` up, at which all of the blends can be measured.
pub fn smallest_batch(blends: [Blend], least: Batch) -> Batch {
  // Any multiple of 10 will do, so this stays within a Batch's range.
  var batch: Batch = least
  while not blends.all(blend => can_measure(blend, batch)) { batch += 1 }
  batch
}

fn can_measure(blend: Blend, batch: Batch) -> Bool {
  blend.parts.all(part => hundredths(part, batch) % 10 == 0)
}

// A percentage of a number of millilitres is a number of hundredths of one.
fn hundredths(part: Part, batch: Batch) -> Int { part.percent * batch }
