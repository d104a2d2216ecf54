// Fits each of a network's maps to her paper: turns it, and finds a size that would do if it fails.
import ./diagram { Drawing, Plan }
import ./filling { Filler }
import ./frame { Frame }
import ./markers { Trouble }
import ./misfits { Misfit }
import ./network { Network, StopId }
import ./paper { Format, Orientation, Paper, Printing }
import ./sheets { Sheet }
import ./strands { Scale, Strand }

pub type Fit = laid_out(Sheet) | overflows(Paper, Misfit)

spec fn Fit.is_sheet_of(self, network: Network, featured: Size?) -> Bool {
  if self is :laid_out(sheet) { sheet.is_drawn_for(network, featured) and sheet.owns_up() }
}

// What all of a network's sheets are made from.
pub type Fitter {
  network: read Network,
  printing: Printing,
  plan: read Plan,
  // The drawing without paper.
  unfitted: read Drawing,
  // The middle of each route's streets, in grid steps.
  center_lines: List<Strand>,
}
  claim @plan.is_for(@network)

pub fn Fitter.new(network: Network, printing: Printing, plan: Plan, unfitted: Drawing) -> Fitter {
  proved require plan.is_for(network)
  claim identical(result.network, network)

  unit = Scale { step: 1.0, pitch: 0.0, diagonal_pitch: 0.0, rounding: 0.0 }
  Fitter { network, printing, plan, unfitted, center_lines: plan.strands(unit) }
}

// Fits the network's sheet, or the `featured` route's, to the paper that she chose for it.
pub fn Fitter.fit(self, featured: Size?) -> Fit {
  claim result.is_sheet_of(@network, featured)

  match if featured is none { @printing.network_paper } else { @printing.route_paper } {
    :exactly(paper) => @fit_to(featured, paper)
    :either_way(format) => @fit_either_way(featured, format)
  }
}

// Turns the sheet whichever way gives the wider grid, and portrait in a tie.
fn Fitter.fit_either_way(self, featured: Size?, format: Format) -> Fit {
  claim result.is_sheet_of(@network, featured)

  (portrait, landscape) = (Paper.standard(format, :portrait), Paper.standard(format, :landscape))

  // A crowded sheet is slow to draw, so the likelier way goes first, and may rule out the other.
  is_landscape_likelier =
    is_wider(@likely_step(featured, landscape), @likely_step(featured, portrait))
  (likelier, other) = if is_landscape_likelier {
    (landscape, portrait)
  } else {
    (portrait, landscape)
  }

  first = @fit_to(featured, likelier)
  if first.step() is some(step) and not @has_room_for(featured, other, step) { return first }

  second = @fit_to(featured, other)
  if is_wider(first.step(), second.step()) { return first }
  if is_wider(second.step(), first.step()) or other == portrait { second } else { first }
}

// A step is none if the diagram doesn't fit at all, and any grid is wider than that.
fn is_wider(step: F64?, other: F64?) -> Bool {
  mine = step else return false
  theirs = other else return true
  mine > theirs
}

fn Fitter.likely_step(self, featured: Size?, paper: Paper) -> F64? {
  filler = @filler(featured, paper) catch _ { return none }
  filler.widest_step()
}

fn Fitter.has_room_for(self, featured: Size?, paper: Paper, step: F64) -> Bool {
  filler = @filler(featured, paper) catch _ { return false }
  filler.has_room_at(step)
}

// The first sheet that can't be printed, and the smallest A size that it could be printed on.
pub data Refusal { featured: Size?, misfit: Misfit, smallest: Paper? }

// Returns the network's sheet and then each route's, if they can all be printed.
pub fn Fitter.all_sheets(self) -> List<Sheet> {
  claim if succeeds { sheets.are_printable(result, @network) }

  var all: List<Sheet> = [@printable(none)]
  for route in 0..@network.routes.size { all.push(@printable(route)) }

  all
}

fn Fitter.printable(self, featured: Size?) -> Sheet {
  claim if succeeds { result.is_printable(@network, featured) }

  misfit = match @fit(featured) {
    :laid_out(sheet) => sheet.misfit else return sheet
    :overflows(_, misfit) => misfit
  }

  fail Refusal { featured, misfit, smallest: @smallest_paper(featured) }
}

fn Fitter.smallest_paper(self, featured: Size?) -> Paper? {
  for format in Format.all {
    wider = @fit_either_way(featured, format)
    if wider.misfit() is none { return wider.paper() }
    for way in Orientation.all {
      paper = Paper.standard(format, way)
      if paper != wider.paper() and @fit_to(featured, paper).misfit() is none { return paper }
    }
  }

  none
}

pub fn Fit.paper(self) -> Paper {
  match self {
    :laid_out(sheet) => sheet.frame.paper
    :overflows(paper, _) => paper
  }
}

fn Fit.step(self) -> F64? {
  if self is :laid_out(sheet) { sheet.drawing.scale.step } else { none }
}

pub fn Fit.misfit(self) -> Misfit? {
  match self {
    :laid_out(sheet) => sheet.misfit
    :overflows(_, misfit) => misfit
  }
}

// How the network's sheet would turn out.
pub data Verdict { paper: Paper, misfit: Misfit?, troubles: List<Trouble>, covered: List<StopId> }

// It's none if the maps aren't fitted to paper.
pub fn verdict(network: Network, plan: Plan, unfitted: Drawing) -> Verdict? {
  proved require plan.is_for(network)

  match Fitter.new(network, try network.printing, plan, unfitted).fit(none) {
    :laid_out(sheet) => Verdict {
      paper: sheet.frame.paper,
      misfit: sheet.misfit,
      troubles: sheet.drawing.troubles,
      covered: sheet.covered_stops(),
    }
    :overflows(paper, misfit) => Verdict { paper, misfit, troubles: [], covered: [] }
  }
}

fn Fitter.fit_to(self, featured: Size?, paper: Paper) -> Fit {
  claim result.is_sheet_of(@network, featured)

  sheet = @filler(featured, paper).sheet() catch misfit { return :overflows(paper, misfit) }
  :laid_out(sheet)
}

// Fails if the title or the legend can't stay within the margins.
fn Fitter.filler(self, featured: Size?, paper: Paper) -> Filler {
  claim if succeeds {
    identical(result.network, @network)
      and identical(result.plan, @plan)
      and result.featured == featured
  }

  Filler {
    network: @network,
    plan: @plan,
    unfitted: @unfitted,
    center_lines: @center_lines,
    featured,
    frame: Frame.new(@network, featured, paper, @printing.name_size),
  }
}
