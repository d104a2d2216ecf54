// Works out how far the grid can stretch, when nothing that's drawn on it changes size.
import ./shapes { Rect, Spot }

// Something that's drawn. It moves with its `anchor`, which is in grid steps.
pub data Item { anchor: Spot, bounds: Rect }

// In pixels. Anything less is a rounding error.
const tolerance = 0.0001

pub fn bounds_of(items: [Item]) -> Rect {
  var all = items[0].bounds
  for item in items { all = all.joined(item.bounds) }
  all
}

// Returns the longest step at which items that were drawn at `step` would fit in `size`, if any.
pub fn longest_step(items: [Item], step: F64, size: Spot) -> F64? {
  // A diagram spans at least a step, so this is too long.
  var longest = 2.0 * max(size.x, size.y)
  loop {
    (across, down) = (span(items, 0, longest - step), span(items, 1, longest - step))
    (excess, steps) = if across.pixels - size.x > down.pixels - size.y {
      (across.pixels - size.x, across.steps)
    } else {
      (down.pixels - size.y, down.steps)
    }

    if excess <= tolerance { return longest }

    // This brings those two items close enough, but others may then be the outermost.
    if excess >= steps * (longest - tolerance) { return none }
    longest -= excess / steps
  }
}

// A search for the longest step that fits. Markers change shape with the grid, so `longest_step`
// only estimates it. The optional steps are the last of each kind that were tried.
pub data Search { step: F64, short_enough: F64? = none, too_long: F64? = none }

// The step to try next, after these items were drawn at the present one. Each attempt leaves more
// to spare, and doesn't go back to a step that was too long.
pub fn Search.next_step(self, items: [Item], size: Spot, attempt: Int) -> F64? {
  longest = try longest_step(items, @step, size)
  step = longest * (1.0 - 0.0005 * F64(attempt * attempt))
  (some(low), some(high)) = (@short_enough, @too_long) else return step
  halfway = (low + high) / 2.0
  if low < step < halfway { step } else { halfway }
}

// From the first item's edge to the last's, and from the first one's anchor to the last's.
data Span { pixels: F64, steps: F64 }

fn span(items: [Item], axis: Int, growth: F64) -> Span {
  first = items.min_by(item => item.edge(item.bounds.low, axis, growth))
  last = items.max_by(item => item.edge(item.bounds.high, axis, growth))
  (some(from), some(to)) = (first, last) else panic("a diagram isn't empty")
  Span {
    pixels: to.edge(to.bounds.high, axis, growth) - from.edge(from.bounds.low, axis, growth),
    steps: (to.anchor - from.anchor).component(axis),
  }
}

// Where one of its corners would be, if each step grew by this much.
fn Item.edge(self, corner: Spot, axis: Int, growth: F64) -> F64 {
  (corner + @anchor * growth).component(axis)
}
