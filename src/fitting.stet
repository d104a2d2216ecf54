// Fits the network's diagram, or one route's, to a sheet of paper.
import vectors { vec2 }
import ./diagram { Drawing, Plan }
import ./frame { Frame }
import ./labels { Label, Limit, OnPaper }
import ./markers { Trouble }
import ./misfits { Misfit }
import ./network { Network, StopId }
import ./paper { Format, Orientation, Paper, Printing }
import ./shapes { Rect, Spot }
import ./sheets { Sheet }
import ./strands { Scale, Strand }
import ./stretch { Item }

pub type Fit = laid_out(Sheet) | overflows(Paper, Misfit)

spec fn Fit.is_sheet_of(self, network: Network, featured: Size?) -> Bool {
  if self is :laid_out(sheet) { sheet.is_drawn_for(network, featured) and sheet.owns_up() }
}

// What all of a network's sheets are made from.
pub type Fitter {
  network: read Network,
  printing: Printing,
  plan: read Plan,
  // The drawing without paper.
  unfitted: read Drawing,
  // The middle of each route's streets, in grid steps.
  center_lines: List<Strand>,
}
  claim @plan.is_for(@network)

// She asked for 90%. A tilted name's corners are rounded, so it spans a little less than its
// bounds.
const least_share = 0.92
const good_share = 0.97

// Names choose their places again at every attempt, so they may never settle. After the first few,
// they have to keep within the room.
const free_attempts = 3
const max_attempts = 10

// In pixels. Aiming this far short of the room keeps rounding errors inside it.
const slack = 0.01

pub fn Fitter.new(network: Network, printing: Printing, plan: Plan, unfitted: Drawing) -> Fitter {
  proved require plan.is_for(network)
  claim identical(result.network, network)

  unit = Scale { step: 1.0, pitch: 0.0, diagonal_pitch: 0.0, rounding: 0.0 }
  Fitter { network, printing, plan, unfitted, center_lines: plan.strands(unit) }
}

// Fits the network's sheet, or the `featured` route's, to the paper that she chose for it.
pub fn Fitter.fit(self, featured: Size?) -> Fit {
  claim result.is_sheet_of(@network, featured)

  match if featured is none { @printing.network_paper } else { @printing.route_paper } {
    :exactly(paper) => @fit_to(featured, paper)
    :either_way(format) => @fit_either_way(featured, format)
  }
}

// Turns the sheet whichever way gives the wider grid, and portrait in a tie.
fn Fitter.fit_either_way(self, featured: Size?, format: Format) -> Fit {
  claim result.is_sheet_of(@network, featured)

  (portrait, landscape) = (Paper.standard(format, :portrait), Paper.standard(format, :landscape))

  // A crowded sheet is slow to draw, so the likelier way goes first, and may rule out the other.
  if @likely_step(featured, landscape) > @likely_step(featured, portrait) {
    wide = @fit_to(featured, landscape)
    if wide.step() > 0.0 and not @has_room_for(featured, portrait, wide.step()) { return wide }
    wider_of(@fit_to(featured, portrait), wide)
  } else {
    tall = @fit_to(featured, portrait)
    if tall.step() > 0.0 and not @has_room_for(featured, landscape, tall.step()) { return tall }
    wider_of(tall, @fit_to(featured, landscape))
  }
}

fn wider_of(take portrait: Fit, take landscape: Fit) -> Fit {
  if landscape.step() > portrait.step() { landscape } else { portrait }
}

fn Fitter.likely_step(self, featured: Size?, paper: Paper) -> F64 {
  frame = Frame.new(@network, featured, paper, @printing.name_size) catch _ { return 0.0 }
  @widest_step(featured, frame) else 0.0
}

// Whether the strands alone would fit at this step. If they wouldn't, its grid is closer.
fn Fitter.has_room_for(self, featured: Size?, paper: Paper, step: F64) -> Bool {
  frame = Frame.new(@network, featured, paper, @printing.name_size) catch _ { return false }
  items = @strand_items(featured, @plan.strands(diagram.export_scale(step)), step)
  stretch.bounds_of(items).fits_in(frame.room.size())
}

// The first sheet that can't be printed, and the smallest A size that it could be printed on.
pub data Refusal { featured: Size?, misfit: Misfit, smallest: Paper? }

// Returns the network's sheet and then each route's, if they can all be printed.
pub fn Fitter.all_sheets(self) -> List<Sheet> {
  claim if succeeds { sheets.are_printable(result, @network) }

  var all: List<Sheet> = [@printable(none)]
  for route in 0..@network.routes.size { all.push(@printable(route)) }

  all
}

fn Fitter.printable(self, featured: Size?) -> Sheet {
  claim if succeeds { result.is_printable(@network, featured) }

  misfit = match @fit(featured) {
    :laid_out(sheet) => sheet.misfit else return sheet
    :overflows(_, misfit) => misfit
  }

  fail Refusal { featured, misfit, smallest: @smallest_paper(featured) }
}

fn Fitter.smallest_paper(self, featured: Size?) -> Paper? {
  for format in Format.all {
    wider = @fit_either_way(featured, format)
    if wider.misfit() is none { return wider.paper() }
    for way in Orientation.all {
      paper = Paper.standard(format, way)
      if paper != wider.paper() and @fit_to(featured, paper).misfit() is none { return paper }
    }
  }

  none
}

pub fn Fit.paper(self) -> Paper {
  match self {
    :laid_out(sheet) => sheet.frame.paper
    :overflows(paper, _) => paper
  }
}

fn Fit.step(self) -> F64 {
  if self is :laid_out(sheet) { sheet.drawing.scale.step } else { 0.0 }
}

pub fn Fit.misfit(self) -> Misfit? {
  match self {
    :laid_out(sheet) => sheet.misfit
    :overflows(_, misfit) => misfit
  }
}

// How the network's sheet would turn out.
pub data Verdict { paper: Paper, misfit: Misfit?, troubles: List<Trouble>, covered: List<StopId> }

// It's none if the maps aren't fitted to paper.
pub fn verdict(network: Network, plan: Plan, unfitted: Drawing) -> Verdict? {
  proved require plan.is_for(network)

  match Fitter.new(network, try network.printing, plan, unfitted).fit(none) {
    :laid_out(sheet) => Verdict {
      paper: sheet.frame.paper,
      misfit: sheet.misfit,
      troubles: sheet.drawing.troubles,
      covered: sheet.covered_stops(),
    }
    :overflows(paper, misfit) => Verdict { paper, misfit, troubles: [], covered: [] }
  }
}

fn Fitter.fit_to(self, featured: Size?, paper: Paper) -> Fit {
  claim result.is_sheet_of(@network, featured)

  sheet = @sheet(featured, Frame.new(@network, featured, paper, @printing.name_size)) catch misfit {
    return :overflows(paper, misfit)
  }

  :laid_out(sheet)
}

// The grid closes up to leave the names their best places. If that would leave it too crowded, the
// names give way, since a covered name is no reason to refuse a sheet. A name that can't stay by
// its stop on the widest grid may do so on a closer one.
fn Fitter.sheet(self, featured: Size?, frame: Frame) -> Sheet {
  claim if succeeds { result.is_drawn_for(@network, featured) and result.owns_up() }

  widest = sheets.judged(@widest_sheet(featured, frame), @plan, @unfitted)
  if widest.misfit is some(misfit) and misfit is not :stray_name(_) { return widest }

  step = widest.drawing.scale.step
  closer = @settle(featured, frame, step, free_attempts, @unfitted.scale.step) else return widest
  judged = sheets.judged(closer, @plan, @unfitted)
  if judged.misfit is none and judged.share >= least_share { judged } else { widest }
}

fn Fitter.widest_sheet(self, featured: Size?, frame: Frame) -> Sheet {
  claim if succeeds { result.is_drawn_for(@network, featured) }

  step = @widest_step(featured, frame) else fail Misfit.wide_lines

  // What a marker has to get clear of is no wider on a stretched grid. One that slides far out at
  // one step, and not at the next, may keep the room from being filled, and then has to slide less.
  var slide = @unfitted.scale.step
  loop {
    sheet = @settle(featured, frame, step, 0, slide) else fail Misfit.wide_lines
    if sheet.share >= least_share or slide < 1.0 { return sheet }
    slide /= 2.0
  }
}

// Estimates the step at which the strands and markers would fill the room, without drawing markers.
// The second round corrects for curves.
fn Fitter.widest_step(self, featured: Size?, frame: Frame) -> F64? {
  overhang = 2.0 * markers.transfer_radius - markers.line_width
  var step = @unfitted.scale.step
  for _ in 0..2 {
    items = @strand_items(featured, @plan.strands(diagram.export_scale(step)), step)
    step = try (stretch.longest_step(items, step, aim_for(frame) - vec2(overhang, overhang))
      else stretch.longest_step(items, step, aim_for(frame)))
  }

  step
}

fn aim_for(frame: Frame) -> Spot { frame.room.size() - vec2(slack, slack) }

// Draws the diagram, stretches the grid to suit what was drawn, and so on until it fills the room.
// Names go where they like in the first `free` attempts. Returns the last sheet that was small
// enough.
fn Fitter.settle(
  self,
  featured: Size?,
  frame: Frame,
  first_step: F64,
  free: Int,
  longest_slide: F64,
) -> Sheet? {
  claim if succeeds and result is some(sheet) { sheet.is_drawn_for(@network, featured) }

  (room, is_marked) = (frame.room.size(), @marked_stops(featured))
  var step = first_step, best: Sheet? = none, too_long: F64? = none
  for attempt in 0..max_attempts {
    invariant if best is some(sheet) { sheet.is_drawn_for(@network, featured) }

    drawing = @plan.draw(step, min(step, longest_slide), is_marked)
    var items = @strand_items(featured, drawing.strands, step) + @marker_items(drawing)
    used = stretch.bounds_of(items)
    if not used.fits_in(room) { too_long = step }
    names = if attempt < free {
      labels.place(@network, drawing, OnPaper { featured })
    } else if used.fits_in(room) {
      @names_within(featured, drawing, Limit { size: aim_for(frame), used })
    } else {
      []
    }

    for name in names {
      items.push(Item { anchor: @anchor_of(name.stop, drawing), bounds: name.bounds() })
    }

    bounds = stretch.bounds_of(items)
    if bounds.fits_in(room) {
      origin = bounds.center() - frame.room.center()
      share = max(bounds.size().x / room.x, bounds.size().y / room.y)
      best = Sheet { featured, frame, drawing, labels: names, origin, share }
      if share >= good_share { break }
    }

    // Markers change shape with the grid, so the longest step is an estimate. Each attempt leaves
    // more to spare, and doesn't go back to a step that was too long.
    longest = stretch.longest_step(items, step, aim_for(frame)) else break
    step = longest * (1.0 - 0.0005 * F64(attempt * attempt))
    if best is some(sheet) and too_long is some(limit) {
      halfway = (sheet.drawing.scale.step + limit) / 2.0
      if not sheet.drawing.scale.step < step < halfway { step = halfway }
    }
  }

  best
}

fn Fitter.names_within(self, featured: Size?, drawing: Drawing, limit: Limit) -> List<Label> {
  names = labels.place(@network, drawing, OnPaper { featured, limit })
  for name in names {
    if not name.bounds().fits_in(limit.size) { fail Misfit.long_name(name.stop) }
  }

  names
}

// A route's sheet marks just the stops that it serves or skips.
fn Fitter.marked_stops(self, featured: Size?) -> List<Bool> {
  var is_marked = List.filled(@plan.stop_count, featured is none)
  if featured is some(route) {
    for visit in @network.routes[route].visits { is_marked[visit.stop] = true }
  }

  is_marked
}

fn Fitter.strand_items(self, featured: Size?, lines: [Strand], step: F64) -> List<Item> {
  var items = List<Item>()
  for route, strand in lines {
    if featured is not none and featured != route { continue }
    for vertex in strand.vertices {
      items.push(Item {
        anchor: @center_lines[route].locate(vertex.distance / step).1,
        bounds: Rect { low: vertex.spot, high: vertex.spot }.inset(-markers.line_width / 2.0),
      })
    }
  }

  items
}

fn Fitter.marker_items(self, drawing: Drawing) -> List<Item> {
  var items = List<Item>()
  for stop, marker in drawing.markers {
    for piece in marker.pieces {
      (low, high) = piece.bounds()
      items.push(Item { anchor: @anchor_of(stop, drawing), bounds: Rect { low, high } })
    }
  }

  items
}

fn Fitter.anchor_of(self, stop: StopId, drawing: Drawing) -> Spot {
  dot = drawing.markers[stop].dots[0]
  @center_lines[dot.route].locate(dot.distance / drawing.scale.step).1
}
