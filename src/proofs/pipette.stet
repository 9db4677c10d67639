// Why sums over a blend's amounts follow from those over its percentages.
part of pipette

proof fn total_scales(portions: [Portion], parts: [Part], batch: Int) {
  require is_scaled(portions, parts, batch)
  claim portions.sum(each => each.amount.units) * 10 == parts.sum(part => part.percent) * batch

  if parts.size > 0 {
    total_scales(portions[..parts.size - 1], parts[..parts.size - 1], batch)
  }
}

proof fn shares_scale(portions: [Portion], parts: [Part], batch: Int, solvents: [Solvent]) {
  require is_scaled(portions, parts, batch)
  require every part in parts { part.solvent < solvents.size }
  require every portion in portions { portion.solvent < solvents.size }
  claim portions.sum(each => each.amount.units * solvents[each.solvent].shares.polar.units) * 10
    == parts.sum(part => part.percent * solvents[part.solvent].shares.polar.units) * batch
  claim portions.sum(each => each.amount.units * solvents[each.solvent].shares.hydrogen.units) * 10
    == parts.sum(part => part.percent * solvents[part.solvent].shares.hydrogen.units) * batch

  if parts.size > 0 {
    shares_scale(portions[..parts.size - 1], parts[..parts.size - 1], batch, solvents)
  }
}
