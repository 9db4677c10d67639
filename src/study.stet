// What the user knows about their solvents and the painting.
import ./blends { Blend, Solvent }
import ./region { Region }

pub data Study {
  solvents: List<Solvent>,
  varnish: Region,
  paint: Region,
  patches: List<Blend> = [],  // the trial patches that they've already made
}
  where every patch in patches {
    every part in patch.parts { part.solvent < solvents.size }
  }
