import ./helpers { hole, layer, link }

fn bases(slices: [Slice]) -> List<Int> { slices.map(slice => slice.base_cm) }

test "a layer that splits is shared as its branches are, with nothing lost" {
  left = hole([layer(601, :clay)]).log
  right = hole([layer(100, :clay), layer(150, :sand), layer(350, :clay)]).log
  courses = [Course.connects(link(0, 0)), :tapers(:right, 1), :connects(link(0, 2))]
  expect bases(in_hole(courses, :left, left, right)) == [200, 200, 601]
  expect bases(in_hole(courses, :right, right, left)) == [100, 150, 350]
}

test "a layer of one centimeter can split" {
  left = hole([layer(1, :clay)]).log
  right = hole([layer(100, :clay), layer(200, :clay)]).log
  courses = [Course.connects(link(0, 0)), :connects(link(0, 1))]
  expect bases(in_hole(courses, :left, left, right)) == [0, 1]
}

test "a branch whose share would round to nothing still gets a centimeter" {
  left = hole([layer(50, :clay)]).log
  right = hole([layer(10, :clay), layer(1010, :clay), layer(1011, :clay), layer(1012, :clay)]).log
  courses = List.filled_by(4, index => Course.connects(link(0, index)))
  expect bases(in_hole(courses, :left, left, right)) == [1, 48, 49, 50]
}
