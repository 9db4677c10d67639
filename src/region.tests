import ./helpers {
  Coarse, Cuts, at, is_enclosed, length_of, measure_to_outline, outline, untangled,
}

// The notch is between 20 and 30 polar, above 20 hydrogen.
fn notched() -> Region {
  outline([(10, 10), (40, 10), (40, 40), (30, 40), (30, 20), (20, 20), (20, 40), (10, 40)])
}

test "a concave region has its arms and its outline, but not its notch" {
  region = notched()
  expect region.contains(each(at(15, 30), at(35, 30), at(15, 20), at(25, 20), at(40, 40)))
  expect not region.contains(each(at(25, 30), at(25, 40), at(5, 20), at(5, 10), at(40.01, 30)))
}

test "the edge that closes the outline counts too" {
  expect notched().distance_to_outline(at(6, 27)).rounded_down() == 3.46
}

test "repeated corners are dropped" {
  expect outline([(0, 0), (50, 0), (50, 0), (0, 50), (0, 0)]).corners
    == [at(0, 0), at(50, 0), at(0, 50)]
}

test "an outline needs three different corners" {
  expect outline([]) fails Fault.too_few_corners
  expect outline([(5, 5), (5, 5), (5, 5)]) fails Fault.too_few_corners
  expect outline([(0, 0), (50, 0), (0, 0)]) fails Fault.too_few_corners
}

test "an outline may not cross, touch or retrace itself" {
  expect outline([(0, 0), (40, 40), (40, 0), (0, 40)]) fails :meets_itself(_, _)
  expect outline([(0, 0), (40, 0), (40, 40), (20, 0), (0, 40)]) fails :meets_itself(_, _)
  expect outline([(0, 0), (10, 10), (20, 20)]) fails :meets_itself(_, _)
  expect outline([(0, 0), (40, 0), (20, 0), (0, 40)]) fails :meets_itself(_, _)
}

test "a corner may lie in the middle of a straight side" {
  expect outline([(0, 0), (20, 0), (40, 0), (0, 40)]).corners.size == 4
}

fn check_against_paper(region: Region, point: Point) {
  expect region.contains(point) == is_enclosed(point, region.corners)
  expect Region.new(region.corners.reversed()).contains(point) == region.contains(point)
  measured = measure_to_outline(point, region.corners)
  expect (length_of(region.distance_to_outline(point)) - measured).abs() < 0.000001
}

test "regions match the paper model" (corners: [Cuts; 6], point: Cuts) {
  check_against_paper(untangled(corners.map(corner => corner.point())), point.point())
}

test "regions match the paper model where points line up" (corners: [Coarse; 6]) {
  region = untangled(corners.map(corner => corner.point()))
  for second in 0..=10 {
    for first in 0..=second {
      check_against_paper(region, Coarse { first, second }.point())
    }
  }
}
