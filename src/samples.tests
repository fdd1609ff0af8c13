import ../share/grading { fewest_shafts }

test "each sample takes as many shafts as a weaver would expect" {
  expect all.map(design => fewest_shafts(design.cloth)) == [2, 2, 4, 4, 5, 4, 5, 8]
}
