// Judges the finished markers, however they were made, and lists the stops that have no room.
part of markers

// In these, `cell_size` is the drawing's, which `shapes.meet` needs.
spec fn runs_under(strand: Strand, segment: Int, piece: Shape, cell_size: F64) -> Bool {
  0 <= segment < strand.vertices.size - 1
    and shapes.meet(strand.segment(segment, line_width), piece, cell_size)
}

// Whether a route comes under the piece, and leaves it again without reaching one of the dots.
// That may be a route that serves the stop, but at another point in its list.
spec fn drives_through(
  strands: [Strand],
  route: Int,
  piece: Shape,
  dots: [Dot],
  cell_size: F64,
) -> Bool {
  opaque
  strand = strands.get(route) else return false
  any segment in 0..strand.vertices.size {
    runs_under(strand, segment, piece, cell_size) and not any dot in dots {
      dot.route == route
        and every between in min(segment, dot.segment)..=max(segment, dot.segment) {
          runs_under(strand, between, piece, cell_size)
        }
    }
  }
}

// A dot at a ring's seam counts for both ends of the strand.
fn with_far_ends(dots: [Dot]) -> List<Dot> {
  claim every dot in result { has_route(dots, dot.route) }

  dots + dots.filter_map(dot => dot.far_segment.map(segment => Dot { ..dot, segment }))
}

spec fn is_covered(marker: Marker, strands: [Strand], route: Int, cell_size: F64) -> Bool {
  any piece in marker.pieces {
    drives_through(strands, route, piece, with_far_ends(marker.dots), cell_size)
  }
}

spec fn are_crowded(earlier: Marker, later: Marker, cell_size: F64) -> Bool {
  any theirs in earlier.pieces {
    any piece in later.pieces { shapes.meet(theirs, piece, cell_size) }
  }
}

// Of two markers that touch, it's the later one that has no room.
spec fn has_room(markers: [Marker], stop: Int, strands: [Strand], cell_size: F64) -> Bool {
  opaque
  marker = markers.get(stop) else return false
  (every route in 0..strands.size { not is_covered(marker, strands, route, cell_size) })
    and every other in 0..stop { not are_crowded(markers[other], marker, cell_size) }
}

spec fn is_real(trouble: Trouble, markers: [Marker], strands: [Strand], cell_size: F64) -> Bool {
  opaque
  match trouble {
    :covered(stop, route) =>
      stop < markers.size and is_covered(markers[stop], strands, route, cell_size)
    :crowded(stop, other) =>
      other < stop < markers.size and are_crowded(markers[other], markers[stop], cell_size)
  }
}

// Every stop that has no room is on the list, and all that the list says is true.
pub spec fn are_the_troubles(
  troubles: [Trouble],
  markers: [Marker],
  strands: [Strand],
  cell_size: F64,
) -> Bool {
  (every trouble in troubles { is_real(trouble, markers, strands, cell_size) })
    and every stop in 0..markers.size {
      has_room(markers, stop, strands, cell_size) or is_listed(troubles, stop)
    }
}

pub spec fn is_listed(troubles: [Trouble], stop: Int) -> Bool {
  any trouble in troubles { trouble.stop() == stop }
}

// A route and one of its strand's segments, or a stop and one of its marker's pieces.
type Owner = (Size, Size)

// The strands' segments, in order. `owners` has an item for each shape in `index`.
type Lines { strands: [Strand], index: Index, owners: List<Owner>, scale: Scale }
  claim identical(@index.cell_size, @scale.cell_size())
  claim are_segments(@index.shapes, @owners, @strands) and are_in_order(@owners)
  claim has_routes(@owners, @strands, @strands.size)

fn Lines.new(strands: [Strand], scale: Scale) -> Lines {
  claim identical(result.strands, strands) and identical(result.scale, scale)

  var index = Index.new(scale.cell_size()), owners = List<Owner>()
  for route, strand in strands {
    invariant are_segments(index.shapes, owners, strands) and are_in_order(owners)

    for segment in 0..(strand.vertices.size - 1) {
      invariant has_routes(owners, strands, route)
        and every owner in owners { is_before(owner, route, segment) }
      invariant every done in 0..segment { lists(owners, route, done) }

      index.add(strand.segment(segment, line_width))
      owners.push((route, segment))
    }
  }

  Lines { strands, index, owners, scale }
}

fn Lines.under(self, shape: Shape) -> List<Owner> {
  claim are_in_order(result)
  claim every owner in result {
    owner.0 < @strands.size and runs_under(@strands[owner.0], owner.1, shape, @scale.cell_size())
  }

  claim every route, strand in @strands {
    every segment in 0..strand.vertices.size {
      if runs_under(strand, segment, shape, @scale.cell_size()) { lists(result, route, segment) }
    }
  }

  @index.touching(shape).map(id => @owners[id])
}

// Returns a route that drives through the shape without calling at one of the dots.
fn Lines.intruder(self, shape: Shape, dots: [Dot]) -> Size? {
  claim if result is some(route) {
    drives_through(@strands, route, shape, with_far_ends(dots), @scale.cell_size())
  } else {
    every route in 0..@strands.size {
      not drives_through(@strands, route, shape, with_far_ends(dots), @scale.cell_size())
    }
  }

  (touched, ends) = (@under(shape), with_far_ends(dots))
  proof strays_drive_through(touched, @strands, shape, ends, @scale.cell_size())
  first_stray(touched, ends).map(owner => owner.0)
}

// Returns the end of the first row of consecutive segments that has no dot on it.
fn first_stray(touched: [Owner], dots: [Dot]) -> Owner? {
  proved require are_in_order(touched)
  claim if result is some(stray) {
    touched.has(stray) and not leads_to_a_dot(touched, stray.0, stray.1, dots)
  } else {
    every owner in touched { leads_to_a_dot(touched, owner.0, owner.1, dots) }
  }

  var has_called = false
  spec var first = 0
  for at, (route, segment) in touched {
    invariant 0 <= first <= at and (at < touched.size or first == at)
    invariant every done in 0..first {
      leads_to_a_dot(touched, touched[done].0, touched[done].1, dots)
    }

    invariant if at < touched.size {
      is_row(touched, first, at)
        and has_called == has_dot(dots, touched[at].0, touched[first].1, touched[at].1)
    }

    if dots.any(dot => dot.route == route and dot.segment == segment) { has_called = true }
    if touched.get(at + 1) == (route, segment + 1) { continue }
    proof a_row_stands_or_falls_together(touched, first, at, dots)
    if not has_called { return (route, segment) }
    has_called = false
    spec first = at + 1
  }

  none
}

fn Lines.troubles(self, markers: [Marker]) -> List<Trouble> {
  claim are_the_troubles(result, markers, @strands, @scale.cell_size())

  var troubles = List<Trouble>(), drawn = Index.new(@scale.cell_size())
  var owners = List<Owner>()
  for stop, marker in markers {
    invariant are_pieces(drawn.shapes, owners, markers, stop) and has_stops(owners, markers, stop)

    // No stop is listed without cause.
    invariant every trouble in troubles { is_real(trouble, markers, @strands, @scale.cell_size()) }

    if @route_over(marker) is some(route) {
      troubles.push(:covered(stop, route))
    } else if first_touched(drawn, marker) is some(id) {
      troubles.push(:crowded(stop, owners[id].0))
    } else {
      prove has_room(markers, stop, @strands, @scale.cell_size())
    }

    for nth, piece in marker.pieces {
      invariant are_pieces(drawn.shapes, owners, markers, stop + 1)
        and has_stops(owners, markers, stop)
      invariant every done in 0..nth { lists(owners, stop, done) }

      drawn.add(piece)
      owners.push((stop, nth))
    }
  }

  troubles
}

fn Lines.route_over(self, marker: Marker) -> Size? {
  claim if result is some(route) {
    is_covered(marker, @strands, route, @scale.cell_size())
  } else {
    every route in 0..@strands.size { not is_covered(marker, @strands, route, @scale.cell_size()) }
  }

  for piece in marker.pieces {
    if @intruder(piece, marker.dots) is some(route) { return route }
  }

  none
}

fn first_touched(drawn: Index, marker: Marker) -> Size? {
  claim if result is some(id) {
    id < drawn.shapes.size
      and any piece in marker.pieces { shapes.meet(drawn.shapes[id], piece, drawn.cell_size) }
  } else {
    every shape in drawn.shapes {
      every piece in marker.pieces { not shapes.meet(shape, piece, drawn.cell_size) }
    }
  }

  for piece in marker.pieces {
    if drawn.touching(piece).first() is some(id) { return id }
  }

  none
}
