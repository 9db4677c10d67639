// Why a point outside a region is at least as far from its inside as from its outline: the straight
// path from one to the other has to meet the outline.
part of region

pub proof fn outline_is_nearer(outside: Point, inside: Point, region: Region, bound: Int) {
  spec path = Edge { start: outside, end: inside }

  require is_outside(outside, region), is_inside(inside, region)
  require every index in 0..region.corners.size {
    every place: Fraction {
      teas.ruler(outside, region.edge(index), place) > place.whole * place.whole * bound
    }
  }

  claim teas.ruler_between(outside, inside) > bound

  path_meets_outline(path, region)
  prove every index in 0..region.corners.size {
    every on_path: Fraction {
      every place: Fraction {
        if coincide(path, on_path, region.edge(index), place) {
          teas.ruler_between(outside, inside) > bound
        }
      }
    }
  } by {
    meeting_is_nearer(path, on_path, region.edge(index), place, bound)
  }
}

proof fn path_meets_outline(path: Edge, region: Region) {
  require is_outside(path.start, region), is_inside(path.end, region)
  claim any index in 0..region.corners.size { not are_apart(path, region.edge(index)) }

  if every index in 0..region.corners.size { are_apart(path, region.edge(index)) } {
    prove every index in 0..region.corners.size {
      not is_on_edge(path.end, region.edge(index))
    } by {
      meeting_means(path, region.edge(index))
    }

    every_ray_agrees(path.start, region)
    spec heading = Heading {
      polar: path.end.polar - path.start.polar,
      hydrogen: path.end.hydrogen - path.start.hydrogen,
    }

    prove every index in 0..region.corners.size {
      crosses(path.start, heading, region.edge(index))
        == crosses(path.end, heading, region.edge(index))
    } by {
      both_ends_see(path, heading, region.edge(index))
    }

    count_same(
      range_list(0, region.corners.size),
      index => crosses(path.start, heading, region.edge(index)),
      index => crosses(path.end, heading, region.edge(index)),
    )

    // One of these is even and the other is odd, so the path can't have missed every edge.
    prove crossings(path.start, heading, region) == crossings(path.end, heading, region)
  }
}

// Looking along a path, its ends have the same edges ahead of them, but for those that it meets.
proof fn both_ends_see(path: Edge, heading: Heading, edge: Edge) {
  require heading.polar == path.end.polar - path.start.polar
  require heading.hydrogen == path.end.hydrogen - path.start.hydrogen
  require are_apart(path, edge)
  claim crosses(path.start, heading, edge) == crosses(path.end, heading, edge)

  crossing_by_turn(path.start, heading, edge)

  if edge.turn(path.start).sign() != edge.turn(path.end).sign()
      and path.turn(edge.start).sign() != path.turn(edge.end).sign() {
    crossing_is_common(path, edge)
  }
}

proof fn meeting_is_nearer(path: Edge, on_path: Fraction, edge: Edge, place: Fraction, bound: Int) {
  spec near = teas.ruler(path.start, edge, place)
  spec far = teas.ruler_between(path.start, path.end)
  spec polar = place.whole * (path.start.polar - edge.start.polar)
    - place.part * (edge.end.polar - edge.start.polar)
  spec dispersion = place.whole * (path.start.dispersion - edge.start.dispersion)
    - place.part * (edge.end.dispersion - edge.start.dispersion)
  spec scale = place.whole * on_path.part

  require coincide(path, on_path, edge, place), near > place.whole * place.whole * bound

  claim far > bound

  prove on_path.whole * polar == scale * (path.start.polar - path.end.polar)
  prove on_path.whole * dispersion == scale * (path.start.dispersion - path.end.dispersion)
  part_is_shorter(near, far, place.whole, on_path, bound)
}

proof fn part_is_shorter(near: Int, far: Int, whole: Int, place: Fraction, bound: Int) {
  require whole >= 1, far >= 0, near > whole * whole * bound
  require place.whole * place.whole * near == (whole * place.part) * (whole * place.part) * far
  claim far > bound
}
