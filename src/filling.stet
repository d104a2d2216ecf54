// Stretches or closes up the grid, until a diagram fills the room on one sheet of paper.
import vectors { vec2 }
import ./diagram { Drawing, Plan }
import ./frame { Frame }
import ./labels { Label, Limit, OnPaper }
import ./markers
import ./misfits { Misfit }
import ./network { Network, StopId }
import ./shapes { Rect, Spot }
import ./sheets { Sheet }
import ./strands { Strand }
import ./stretch { Item, Search }

// What the network's sheet, or the `featured` route's, is made from.
pub data Filler {
  network: read Network,
  plan: read Plan,
  unfitted: read Drawing,
  // The middle of each route's streets, in grid steps.
  center_lines: [Strand],
  featured: Size?,
  frame: Frame,
}

// She asked for 90%. A tilted name's corners are rounded, so it spans a little less than its
// bounds.
const least_share = 0.92
const good_share = 0.97

// Names choose their places again at every attempt, so free ones may never settle. After the first
// few attempts, they have to keep within the room.
table Naming    | free_attempts: Int {
  within_room   | 0
  free_at_first | 3
}

const max_attempts = 10

// In pixels. Aiming this far short of the room keeps rounding errors inside it.
const slack = 0.01

// The grid closes up to leave the names their best places. If that would leave it too crowded, the
// names give way, since a covered name is no reason to refuse a sheet. A name that can't stay by
// its stop on the widest grid may do so on a closer one.
pub fn Filler.sheet(self) -> Sheet {
  proved require @plan.is_for(@network)
  claim if succeeds {
    result.is_drawn_for(@network, @featured) and result.owns_up()
  }

  widest = sheets.judged(@widest_sheet(), @plan, @unfitted)
  if widest.misfit is some(misfit) and misfit is not :stray_name(_) { return widest }

  step = widest.drawing.scale.step
  closer = @settle(step, :free_at_first, @unfitted.scale.step) else return widest
  judged = sheets.judged(closer, @plan, @unfitted)
  if judged.misfit is none and judged.share >= least_share { judged } else { widest }
}

fn Filler.widest_sheet(self) -> Sheet {
  proved require @plan.is_for(@network)
  claim if succeeds { result.is_drawn_for(@network, @featured) }

  step = @widest_step() else fail Misfit.wide_lines

  // What a marker has to get clear of is no wider on a stretched grid. One that slides far out at
  // one step, and not at the next, may keep the room from being filled, and then has to slide less.
  var slide = @unfitted.scale.step
  loop {
    sheet = @settle(step, :within_room, slide) else fail Misfit.wide_lines
    if sheet.share >= least_share or slide < 1.0 { return sheet }
    slide /= 2.0
  }
}

// Estimates the step at which the strands and markers would fill the room, without drawing markers.
// The second round corrects for curves.
pub fn Filler.widest_step(self) -> F64? {
  overhang = 2.0 * markers.transfer_radius - markers.line_width
  var step = @unfitted.scale.step
  for _ in 0..2 {
    items = @strand_items(@plan.strands(diagram.export_scale(step)), step)
    step = try (stretch.longest_step(items, step, @aim() - vec2(overhang, overhang))
      else stretch.longest_step(items, step, @aim()))
  }

  step
}

// Whether the strands alone would fit at this step. If they wouldn't, the sheet's grid is closer.
pub fn Filler.has_room_at(self, step: F64) -> Bool {
  items = @strand_items(@plan.strands(diagram.export_scale(step)), step)
  stretch.bounds_of(items).fits_in(@frame.room.size())
}

fn Filler.aim(self) -> Spot { @frame.room.size() - vec2(slack, slack) }

// Draws the diagram, stretches the grid to suit what was drawn, and so on until it fills the room.
// Returns the last sheet that was small enough.
fn Filler.settle(self, first_step: F64, naming: Naming, longest_slide: F64) -> Sheet? {
  proved require @plan.is_for(@network)
  claim if succeeds and result is some(sheet) { sheet.is_drawn_for(@network, @featured) }

  var search = Search { step: first_step }, best: Sheet? = none
  for attempt in 0..max_attempts {
    Draft { drawing, names, items, do_lines_fit } =
      @draft(search.step, longest_slide, are_names_free: attempt < naming.free_attempts)
    if not do_lines_fit { search.too_long = search.step }

    bounds = stretch.bounds_of(items)
    if bounds.fits_in(@frame.room.size()) {
      sheet = @centered(drawing, names, bounds)
      if sheet.share >= good_share { return sheet }
      best = sheet
      search.short_enough = search.step
    }

    search.step = search.next_step(items, @aim(), attempt) else break
  }

  best
}

// The diagram at one step. `items` are its strands, markers and names.
data Draft { drawing: Drawing, names: List<Label>, items: List<Item>, do_lines_fit: Bool }

// Names that have to keep within the room are left out if the strands and markers alone overflow
// it.
fn Filler.draft(self, step: F64, longest_slide: F64, are_names_free: Bool) -> Draft {
  proved require @plan.is_for(@network)
  claim if succeeds { result.drawing.is_honest_about(@network) }

  drawing = @plan.draw(step, min(step, longest_slide), @marked_stops())
  var items = @strand_items(drawing.strands, step) + @marker_items(drawing)
  used = stretch.bounds_of(items)
  do_lines_fit = used.fits_in(@frame.room.size())
  names = if are_names_free {
    labels.place(@network, drawing, OnPaper { featured: @featured })
  } else if do_lines_fit {
    @names_within(drawing, Limit { size: @aim(), used })
  } else {
    []
  }

  for name in names {
    items.push(Item { anchor: @anchor_of(name.stop, drawing), bounds: name.bounds() })
  }

  Draft { drawing, names, items, do_lines_fit }
}

// Puts a diagram that has these bounds in the middle of the room.
fn Filler.centered(self, take drawing: Drawing, take names: List<Label>, bounds: Rect) -> Sheet {
  claim result.featured == @featured and identical(result.drawing, old drawing)

  room = @frame.room
  origin = bounds.center() - room.center()
  share = max(bounds.size().x / room.size().x, bounds.size().y / room.size().y)
  Sheet { featured: @featured, frame: @frame, drawing, labels: names, origin, share }
}

fn Filler.names_within(self, drawing: Drawing, limit: Limit) -> List<Label> {
  names = labels.place(@network, drawing, OnPaper { featured: @featured, limit })
  for name in names {
    if not name.bounds().fits_in(limit.size) { fail Misfit.long_name(name.stop) }
  }

  names
}

// A route's sheet marks just the stops that it serves or skips.
fn Filler.marked_stops(self) -> List<Bool> {
  var is_marked = List.filled(@plan.stop_count, @featured is none)
  if @featured is some(route) {
    for visit in @network.routes[route].visits { is_marked[visit.stop] = true }
  }

  is_marked
}

fn Filler.strand_items(self, lines: [Strand], step: F64) -> List<Item> {
  var items = List<Item>()
  for route, strand in lines {
    if @featured is not none and @featured != route { continue }
    for vertex in strand.vertices {
      items.push(Item {
        anchor: @center_lines[route].locate(vertex.distance / step).1,
        bounds: Rect { low: vertex.spot, high: vertex.spot }.grown(markers.line_width / 2.0),
      })
    }
  }

  items
}

fn Filler.marker_items(self, drawing: Drawing) -> List<Item> {
  var items = List<Item>()
  for stop, marker in drawing.markers {
    for piece in marker.pieces {
      items.push(Item { anchor: @anchor_of(stop, drawing), bounds: piece.bounds() })
    }
  }

  items
}

fn Filler.anchor_of(self, stop: StopId, drawing: Drawing) -> Spot {
  dot = drawing.markers[stop].dots[0]
  @center_lines[dot.route].locate(dot.distance / drawing.scale.step).1
}
