// Why comparing one distance with the margin settles it for every place on the outline.
part of judging

proof fn clearance_decides(point: Point, paint: Region, clearance: Distance, margin: Length) {
  spec ticks = margin.units * 100
  spec is_wider = clearance.numerator > ticks * ticks * clearance.denominator

  require is_clearance(point, paint, clearance)

  claim is_beyond(point, paint, margin) == is_wider

  prove every index in 0..paint.corners.size {
    every place: Fraction {
      spec excess = teas.excess(point, paint.edge(index), place, clearance)
      spec is_clear =
        teas.ruler(point, paint.edge(index), place) > 4 * place.whole * place.whole * ticks * ticks
      (if is_wider { is_clear }) and (if is_clear and excess == 0 { is_wider })
    }
  } by {
    compare_at(point, paint.edge(index), place, clearance, ticks)
  }
}

proof fn compare_at(
  point: Point,
  edge: teas.Edge,
  place: Fraction,
  clearance: Distance,
  ticks: Int,
) {
  spec excess = teas.excess(point, edge, place, clearance)
  spec ruler = teas.ruler(point, edge, place)
  spec scale = 4 * place.whole * place.whole
  spec is_wider = clearance.numerator > ticks * ticks * clearance.denominator

  require excess >= 0

  claim if is_wider { ruler > scale * ticks * ticks }
  claim if excess == 0 and not is_wider { ruler <= scale * ticks * ticks }

  if is_wider {
    teas.fractions_chain(ruler, scale, clearance.numerator, clearance.denominator, ticks * ticks, 1)
  } else if excess == 0 {
    teas.fractions_chain(ticks * ticks, 1, clearance.numerator, clearance.denominator, ruler, scale)
  }
}

pub proof fn outline_shields(point: Point, paint: Region, margin: Length) {
  spec ticks = margin.units * 100

  require is_outside(point, paint), is_beyond(point, paint, margin)

  claim spares(point, paint, margin)

  prove every other: Point {
    if is_inside(other, paint) { teas.ruler_between(point, other) > 4 * ticks * ticks }
  } by {
    region.outline_is_nearer(point, other, paint, 4 * ticks * ticks)
  }
}
