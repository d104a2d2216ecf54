// Terms and lemmas for the proofs about the list of troubles.
part of markers

spec fn is_before(a: Owner, route: Int, segment: Int) -> Bool {
  a.0 < route or (a.0 == route and a.1 < segment)
}

spec fn are_in_order(owners: [Owner]) -> Bool {
  every later in 0..owners.size {
    every at in 0..later { is_before(owners[at], owners[later].0, owners[later].1) }
  }
}

spec fn lists(owners: [Owner], route: Int, segment: Int) -> Bool {
  any owner in owners { owner.0 == route and owner.1 == segment }
}

spec fn are_segments(all: [Shape], owners: [Owner], strands: [Strand]) -> Bool {
  all.size == owners.size and every id, owner in owners {
    owner.0 < strands.size
      and owner.1 < strands[owner.0].vertices.size - 1
      and identical(all[id], strands[owner.0].segment(owner.1, line_width))
  }
}

spec fn has_routes(owners: [Owner], strands: [Strand], count: Int) -> Bool {
  every route in 0..min(count, strands.size) {
    every segment in 0..(strands[route].vertices.size - 1) { lists(owners, route, segment) }
  }
}

spec fn are_pieces(all: [Shape], owners: [Owner], markers: [Marker], count: Int) -> Bool {
  all.size == owners.size and every id, owner in owners {
    owner.0 < min(count, markers.size)
      and owner.1 < markers[owner.0].pieces.size
      and identical(all[id], markers[owner.0].pieces[owner.1])
  }
}

spec fn has_stops(owners: [Owner], markers: [Marker], count: Int) -> Bool {
  every stop in 0..min(count, markers.size) {
    every nth in 0..markers[stop].pieces.size { lists(owners, stop, nth) }
  }
}

spec fn leads_to_a_dot(touched: [Owner], route: Int, segment: Int, dots: [Dot]) -> Bool {
  any dot in dots {
    dot.route == route and every between in min(segment, dot.segment)..=max(segment, dot.segment) {
      lists(touched, route, between)
    }
  }
}

spec fn has_dot(dots: [Dot], route: Int, from: Int, to: Int) -> Bool {
  any dot in dots { dot.route == route and from <= dot.segment < to }
}

spec fn goes_on(touched: [Owner], at: Int) -> Bool {
  0 <= at < touched.size - 1
    and touched[at + 1].0 == touched[at].0
    and touched[at + 1].1 == touched[at].1 + 1
}

// Whether a row of consecutive segments begins at `first`, and gets as far as `last`.
spec fn is_row(touched: [Owner], first: Int, last: Int) -> Bool {
  0 <= first <= last < touched.size
    and not goes_on(touched, first - 1)
    and every at in first..=last {
      touched[at].0 == touched[first].0 and touched[at].1 == touched[first].1 + at - first
    }
}

proof fn a_row_stands_or_falls_together(touched: [Owner], first: Int, last: Int, dots: [Dot]) {
  require are_in_order(touched), is_row(touched, first, last), not goes_on(touched, last)
  claim every at in first..=last {
    leads_to_a_dot(touched, touched[at].0, touched[at].1, dots)
      == has_dot(dots, touched[last].0, touched[first].1, touched[last].1 + 1)
  }

  (route, low, high) = (touched[last].0, touched[first].1, touched[last].1)
  prove every segment in low..=high { lists(touched, route, segment) } by {
    prove touched[first + segment - low].1 == segment
  }

  prove not lists(touched, route, low - 1)
  prove not lists(touched, route, high + 1)
}

proof fn strays_drive_through(
  touched: [Owner],
  strands: [Strand],
  shape: Shape,
  dots: [Dot],
  cell_size: F64,
) {
  require every owner in touched {
    owner.0 < strands.size and runs_under(strands[owner.0], owner.1, shape, cell_size)
  }

  require every route, strand in strands {
    every segment in 0..strand.vertices.size {
      if runs_under(strand, segment, shape, cell_size) { lists(touched, route, segment) }
    }
  }

  claim every route in 0..strands.size {
    drives_through(strands, route, shape, dots, cell_size) == any owner in touched {
      owner.0 == route and not leads_to_a_dot(touched, route, owner.1, dots)
    }
  }

  prove every route in 0..strands.size {
    every segment: Int {
      lists(touched, route, segment) == runs_under(strands[route], segment, shape, cell_size)
    }
  }
}

spec fn have_same_routes(a: [Dot], b: [Dot]) -> Bool {
  a.size == b.size and every at in 0..a.size { a[at].route == b[at].route }
}
