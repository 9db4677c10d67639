// Why one ray is enough to tell whether a point is inside. Two rays from a point cut the plane in
// two. An edge crosses just one of them if its ends are in different pieces, and a closed outline
// changes pieces an even number of times.
part of region

spec fn is_in_box(point: Point, edge: Edge) -> Bool {
  min(edge.start.polar, edge.end.polar) <= point.polar <= max(edge.start.polar, edge.end.polar)
    and min(edge.start.hydrogen, edge.end.hydrogen) <= point.hydrogen
    and point.hydrogen <= max(edge.start.hydrogen, edge.end.hydrogen)
}

proof fn on_edge_means(point: Point, edge: Edge) {
  claim is_on_edge(point, edge) == (edge.turn(point) == 0 and is_in_box(point, edge))

  prove every place: Fraction {
    if is_at(point, edge, place) { edge.turn(point) == 0 and is_in_box(point, edge) }
  } by {
    place_is_in_box(point, edge, place)
  }

  if edge.turn(point) == 0 and is_in_box(point, edge) {
    prove is_at(point, edge, place_of(point, edge))
  }
}

proof fn place_is_in_box(point: Point, edge: Edge, place: Fraction) {
  require is_at(point, edge, place)
  claim edge.turn(point) == 0
  claim is_in_box(point, edge)
}

// How far along the edge a point is, if it's on it.
spec fn place_of(point: Point, edge: Edge) -> Fraction {
  (done, whole) = if edge.start.polar != edge.end.polar {
    ((point.polar - edge.start.polar).abs(), (edge.end.polar - edge.start.polar).abs())
  } else {
    ((point.hydrogen - edge.start.hydrogen).abs(), (edge.end.hydrogen - edge.start.hydrogen).abs())
  }

  Fraction { part: min(done, whole), whole: max(whole, 1) }
}

// How many of the first `count` edges cross the ray that the code looks along.
spec fn level_crossings(point: Point, region: Region, count: Int) -> Int {
  claim result >= 0

  if count <= 0 or count > region.corners.size { return 0 }
  level_crossings(point, region, count - 1) + Int(crosses_ray(region.edge(count - 1), point))
}

// Which of the two pieces a corner is in.
spec fn piece_of(point: Point, heading: Heading, corner: Point) -> Bool {
  is_above = corner.hydrogen > point.hydrogen
  is_left = left_of(point, heading, corner) > 0
  if heading.hydrogen > 0 {
    is_above and not is_left
  } else if heading.hydrogen < 0 {
    is_left and not is_above
  } else {
    heading.polar < 0 and (is_above or (not is_left and corner.polar < point.polar))
  }
}

proof fn crossing_by_turn(point: Point, heading: Heading, edge: Edge) {
  spec start_left = left_of(point, heading, edge.start)
  spec end_left = left_of(point, heading, edge.end)
  spec turn = edge.turn(point)
  spec length = heading.polar * heading.polar + heading.hydrogen * heading.hydrogen

  claim crosses(point, heading, edge)
    == ((start_left <= 0 and end_left > 0 and turn > 0)
      or (start_left > 0 and end_left <= 0 and turn < 0))

  prove length > 0
  prove end_left * ahead_of(point, heading, edge.start)
      - start_left * ahead_of(point, heading, edge.end)
    == turn * length
}

proof fn product_sign(a: Int, b: Int) {
  claim (a * b > 0) == ((a > 0 and b > 0) or (a < 0 and b < 0))
  claim (a * b == 0) == (a == 0 or b == 0)
}

proof fn edge_changes_piece(point: Point, heading: Heading, edge: Edge) {
  spec start_left = left_of(point, heading, edge.start)
  spec end_left = left_of(point, heading, edge.end)
  spec start_above = edge.start.hydrogen - point.hydrogen
  spec end_above = edge.end.hydrogen - point.hydrogen
  spec start_beyond = edge.start.polar - point.polar
  spec end_beyond = edge.end.polar - point.polar
  spec turn = edge.turn(point)

  require not (turn == 0 and is_in_box(point, edge))

  claim (crosses(point, heading, edge) != crosses_ray(edge, point))
    == (piece_of(point, heading, edge.start) != piece_of(point, heading, edge.end))

  crossing_by_turn(point, heading, edge)

  // Given these two identities, the rest is a matter of signs.
  prove turn * heading.hydrogen == end_left * start_above - start_left * end_above
  prove turn * heading.polar == end_left * start_beyond - start_left * end_beyond
  product_sign(turn, heading.hydrogen)
  product_sign(end_left, start_above)
  product_sign(start_left, end_above)
  product_sign(turn, heading.polar)
  product_sign(start_left, end_beyond)
  product_sign(start_beyond, end_above)
  product_sign(start_above, end_beyond)
}

proof fn walk_changes_piece(point: Point, heading: Heading, region: Region, count: Int) {
  require 0 <= count <= region.corners.size, not is_on_outline(point, region)
  claim (range_list(0, count).count(index => crosses(point, heading, region.edge(index))) % 2
      == level_crossings(point, region, count) % 2)
    == (piece_of(point, heading, region.corners[0])
      == piece_of(point, heading, region.corners[count % region.corners.size]))

  if count > 0 {
    walk_changes_piece(point, heading, region, count - 1)
    on_edge_means(point, region.edge(count - 1))
    edge_changes_piece(point, heading, region.edge(count - 1))
  }
}

proof fn every_ray_agrees(point: Point, region: Region) {
  spec parity = level_crossings(point, region, region.corners.size) % 2

  require not is_on_outline(point, region)

  claim is_inside(point, region) == (parity == 1)
  claim is_outside(point, region) == (parity == 0)

  prove every heading: Heading { crossings(point, heading, region) % 2 == parity } by {
    walk_changes_piece(point, heading, region, region.corners.size)
  }

  prove crossings(point, Heading { polar: 1, hydrogen: 0 }, region) % 2 == parity
}
