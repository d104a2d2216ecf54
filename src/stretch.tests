import vectors { vec2 }

// It's drawn on a level line at a step of 10, and reaches this far to the left and the right.
fn item(x: F64, left: F64, right: F64) -> Item {
  bounds = Rect { low: vec2(10.0 * x - left, -5.0), high: vec2(10.0 * x + right, 5.0) }
  Item { anchor: vec2(x, 0.0), bounds }
}

test "the step is set by whichever items end up outermost" {
  items = [item(0.0, 8.0, 8.0), item(2.0, 100.0, 8.0), item(10.0, 8.0, 12.0)]
  expect longest_step(items, 10.0, vec2(1020.0, 50.0)) == 100.0
  expect longest_step(items, 10.0, vec2(272.0, 50.0)) == 20.0
}

test "no step helps if what has a fixed size is too large" {
  items = [item(0.0, 30.0, 8.0), item(10.0, 8.0, 30.0)]
  expect longest_step(items, 10.0, each(vec2(60.0, 50.0), vec2(500.0, 9.0))) is none
}
