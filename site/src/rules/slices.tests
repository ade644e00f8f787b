import ./helpers { hole, layer, link }

fn bases(slices: [Slice]) -> List<Int> { slices.map(slice => slice.base_cm) }

test "a layer that splits is shared as its branches are, with nothing lost" {
  left = hole([layer(601, :clay)]).log
  right = hole([layer(100, :clay), layer(150, :sand), layer(350, :clay)]).log
  courses = [Course.connects(link(0, 0)), :tapers(:right, 1), :connects(link(0, 2))]
  expect bases(in_hole(courses, :left, left, right)) == [200, 200, 601]
  expect bases(in_hole(courses, :right, right, left)) == [100, 150, 350]
}

test "a layer of one centimeter can split" {
  left = hole([layer(1, :clay)]).log
  right = hole([layer(100, :clay), layer(200, :clay)]).log
  courses = [Course.connects(link(0, 0)), :connects(link(0, 1))]
  expect bases(in_hole(courses, :left, left, right)) == [0, 1]
}
