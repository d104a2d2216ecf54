fn at(x: Int, y: Int) -> Spot { vec2(F64(x), F64(y)) }

test "shapes touch if they cross, come close, or one is inside the other" {
  level = capsule(at(-9, 0), at(9, 0), 1.0)
  expect level.touches(capsule(at(0, -9), at(0, 9), 0.1))
  expect level.touches(capsule(at(0, 2), at(5, 2), 1.1))
  expect not level.touches(capsule(at(0, 2), at(5, 2), 0.9))
  expect not level.touches(capsule(at(12, 0), at(15, 0), 1.0))
  square = box_around([at(-20, -20), at(20, -20), at(20, 20), at(-20, 20)], 1.0)
  expect square.touches(level) and level.touches(square)
}

test "a box follows a diagonal row of spots" {
  box = box_around([at(0, 0), at(5, 5), at(10, 10)], 2.0)
  expect box.contains(at(7, 7)) and not box.contains(at(9, 1)) and not box.contains(at(14, 14))
}

test "the index finds what looking at every shape would" (ends: List<(i8, i8, i8, i8)>) {
  all = ends.first_items(12).map(((a, b, c, d)) => if a % 3 == 0 {
    box_around([at(a, b), at(c, d), at(a, d)], 4.0)
  } else {
    capsule(at(a, b), at(c, d), 3.0)
  })

  var index = Index.new(16.0)
  for shape in all { index.add(shape) }
  for shape in all {
    expect index.touching(shape).map(id => all[id]) == all.filter(other => other.touches(shape))
  }
}
