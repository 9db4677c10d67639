import ./helpers {
  Coarse, Cuts, at, float_error, is_enclosed, length_of, measure_to_outline, outline, untangled,
}

// The notch is between 20 and 30 polar, above 20 hydrogen.
fn notched() -> Region {
  outline([(10, 10), (40, 10), (40, 40), (30, 40), (30, 20), (20, 20), (20, 40), (10, 40)])
}

test "a concave region has its arms and its outline, but not its notch" {
  region = notched()
  expect region.contains(each(at(15, 30), at(35, 30), at(15, 20), at(25, 20), at(40, 40)))
  expect not region.contains(each(at(25, 30), at(25, 40), at(5, 20), at(5, 10), at(40.01, 30)))
}

test "the edge that closes the outline counts too" {
  expect notched().distance_to_outline(at(6, 27)).rounded_down() == 3.46
}

test "repeated corners are dropped" {
  expect outline([(0, 0), (50, 0), (50, 0), (0, 50), (0, 0)]).corners
    == [at(0, 0), at(50, 0), at(0, 50)]
}

test "an outline needs three different corners" {
  expect outline([]) fails Fault.too_few_corners
  expect outline([(5, 5), (5, 5), (5, 5)]) fails Fault.too_few_corners
  expect outline([(0, 0), (50, 0), (0, 0)]) fails Fault.too_few_corners
}

test "an outline may not cross, touch or retrace itself" {
  expect outline([(0, 0), (40, 40), (40, 0), (0, 40)]) fails :meets_itself(_, _)
  expect outline([(0, 0), (40, 0), (40, 40), (20, 0), (0, 40)]) fails :meets_itself(_, _)
  expect outline([(0, 0), (10, 10), (20, 20)]) fails :meets_itself(_, _)
  expect outline([(0, 0), (40, 0), (20, 0), (0, 40)]) fails :meets_itself(_, _)
}

test "a corner may lie in the middle of a straight side" {
  expect outline([(0, 0), (20, 0), (40, 0), (0, 40)]).corners.size == 4
}

fn check_against_paper(region: Region, point: Point) {
  expect region.contains(point) == is_enclosed(point, region.corners)
  expect Region.new(region.corners.reversed()).contains(point) == region.contains(point)
  measured = measure_to_outline(point, region.corners)
  expect (length_of(region.distance_to_outline(point)) - measured).abs() < float_error
}

test "regions match the paper model" (corners: [Cuts; 6], point: Cuts) {
  check_against_paper(untangled(corners.map(corner => corner.point())), point.point())
}

test "regions match the paper model where points line up" (corners: [Coarse; 6]) {
  region = untangled(corners.map(corner => corner.point()))
  for second in 0..=10 {
    for first in 0..=second {
      check_against_paper(region, Coarse { first, second }.point())
    }
  }
}

type Overlap = nothing | one_point | a_stretch

// What two edges have in common, found by solving for a place along each. Region.new only asks
// which side of a line each corner is on.
fn overlap(a: Edge, b: Edge) -> Overlap {
  (ax, ay) = (a.end.dispersion - a.start.dispersion, a.end.polar - a.start.polar)
  (bx, by) = (b.end.dispersion - b.start.dispersion, b.end.polar - b.start.polar)
  (x, y) = (b.start.dispersion - a.start.dispersion, b.start.polar - a.start.polar)
  determinant = ax * by - ay * bx
  if determinant != 0 {
    places = [x * by - y * bx, x * ay - y * ax]
    is_on_both = places.all(place => 0 <= place * determinant.sign() <= determinant.abs())
    return if is_on_both { :one_point } else { :nothing }
  }

  // They're parallel. If they're on one line, measure along `a` to each end of `b`.
  if x * ay != y * ax { return :nothing }
  (first, second) = (x * ax + y * ay, (x + bx) * ax + (y + by) * ay)
  length = min(max(first, second), ax * ax + ay * ay) - max(min(first, second), 0)
  if length < 0 { :nothing } else if length == 0 { :one_point } else { :a_stretch }
}

// The edges that have a length, from a walk through the corners and back to the first.
fn edges_of(corners: [Point]) -> List<Edge> {
  List
    .filled_by(corners.size, n => Edge { start: corners[n], end: corners[(n + 1) % corners.size] })
    .filter(edge => edge.start != edge.end)
}

// The pairs of edges that have more in common than the corner that joins them.
fn tangles(edges: [Edge]) -> List<(Edge, Edge)> {
  var pairs = List<(Edge, Edge)>()
  for i, a in edges {
    for j, b in edges {
      are_joined = (i - j).abs() == 1 or (i - j).abs() == edges.size - 1
      allowed: Overlap = if are_joined { :one_point } else { :nothing }
      if i != j and overlap(a, b) != allowed { pairs.push((a, b)) }
    }
  }

  pairs
}

// Returns true if the outline is accepted.
fn check_outline(corners: [Point]) -> Bool {
  edges = edges_of(corners)
  region = Region.new(corners) catch fault {
    match fault {
      :too_few_corners => expect edges.size < 3
      :meets_itself(a, b) => expect edges.size >= 3 and tangles(edges).has((a, b))
    }

    return false
  }

  expect edges.size >= 3 and tangles(edges) == []
  expect List.filled_by(region.corners.size, n => region.edge(n)) == edges
  true
}

// Tries every list of this many corners, repeats included, and counts those that are accepted.
fn count_accepted(grid: [Point], corner_count: Size) -> Int {
  var accepted = 0
  for number in 0..grid.size.pow(corner_count) {
    corners = List.filled_by(corner_count, n => grid[number / grid.size.pow(n) % grid.size])
    if check_outline(corners) { accepted += 1 }
  }

  accepted
}

// The corners of the small triangles that this many rows of them have.
fn grid_of(rows: Int) -> List<Point> {
  var points = List<Point>()
  for second in 0..=rows {
    for first in 0..=second { points.push(Coarse { first, second }.point()) }
  }

  points
}

test "every small outline is accepted or refused as the model says" {
  (rows, corner_count) = each((4, 3), (4, 4), (3, 5), (2, 6))
  expect count_accepted(grid_of(rows), corner_count) > 0
}

// Long lists are nearly always tangled, so this also moves one corner of an outline that isn't.
test "a larger outline is accepted or refused as the model says" (
  corners: List<Coarse>,
  fine: [Cuts; 5],
  moved: Coarse,
) {
  _ = check_outline(corners.map(corner => corner.point()))
  _ = check_outline(fine.map(corner => corner.point()))
  accepted = untangled(corners.first_items(10).map(corner => corner.point())).corners
  expect check_outline(accepted)
  for index in 0..accepted.size {
    var changed = copy accepted
    changed[index] = moved.point()
    _ = check_outline(changed)
  }
}

test "two edges on one line may be apart, and a hundredth is enough to tell a gap from a touch" {
  expect check_outline(notched().corners)
  expect check_outline([at(0, 0), at(40, 0), at(40, 40), at(20, 0.01), at(0, 40)])
  expect not check_outline([at(0, 0.01), at(40, 0.01), at(40, 40), at(20, 0), at(0, 40)])
}
