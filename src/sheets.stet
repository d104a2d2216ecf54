// A sheet is a map that's been fitted to paper. This says what it holds, and whether it's fit to
// print.
import ./clashes
import ./diagram { Drawing, Plan }
import ./frame { Frame }
import ./labels { Label }
import ./markers
import ./misfits { Misfit }
import ./network { Network, StopId }
import ./shapes { Rect, Spot }

// A map that's laid out on paper, within the margins. It may still be too crowded to print.
pub data Sheet {
  // The route that it's for, or none for the network.
  featured: Size?,
  frame: Frame,
  drawing: Drawing,
  labels: List<Label>,
  // Where the paper's top left is in the drawing.
  origin: Spot,
  // How much of the room the diagram spans, across or down.
  share: F64,
  misfit: Misfit? = none,
}

pub spec fn Sheet.is_drawn_for(self, network: Network, featured: Size?) -> Bool {
  @featured == featured and @drawing.is_honest_about(network)
}

spec fn Sheet.is_clear(self) -> Bool {
  @drawing.troubles.is_empty() and labels.first_stray(@labels, @drawing) is none
}

pub spec fn Sheet.owns_up(self) -> Bool { @misfit is not none or @is_clear() }

// Every stop has room and its own name, and a bus that skips a stop is never drawn as serving it.
pub spec fn Sheet.is_printable(self, network: Network, featured: Size?) -> Bool {
  @featured == featured
    and @misfit is none
    and @is_clear()
    and every stop in 0..network.stops.size { not @drawing.misleads(network, stop) }
}

// There's the network's sheet, and then one for each route.
pub spec fn are_printable(all: [Sheet], network: Network) -> Bool {
  all.size == network.routes.size + 1
    and all[0].is_printable(network, none)
    and every route in 0..network.routes.size { all[route + 1].is_printable(network, route) }
}

// Where the middle of a strand may be. Other routes are cut off there.
pub fn Sheet.view(self) -> Rect {
  Rect { low: @origin + @frame.room.low, high: @origin + @frame.room.high }.inset(
    markers.line_width / 2.0
  )
}

pub fn Sheet.covered_stops(self) -> List<StopId> { labels.covered(@labels, @drawing, @view()) }

// Returns the sheet with the first reason why it can't be printed, if there is one.
pub fn judged(take sheet: Sheet, plan: Plan, unfitted: Drawing) -> Sheet {
  claim result.owns_up() and identical(result, Sheet { ..old sheet, misfit: result.misfit })

  drawing = sheet.drawing
  misfit: Misfit? = if drawing.troubles.first() is some(trouble) {
    some(Misfit.no_room(trouble))
  } else {
    match clashes.first(plan, drawing.strands, drawing.scale, unfitted, sheet.view()) {
      some(:tight_corner(route, spot)) => Misfit.tight_corner(route, nearest_stop(drawing, spot))
      some(:touch(route, other, spot)) => Misfit.touch(route, other, nearest_stop(drawing, spot))
      none => labels.first_stray(sheet.labels, drawing).map(stop => Misfit.stray_name(stop))
    }
  }

  Sheet { ..sheet, misfit }
}

fn nearest_stop(drawing: Drawing, spot: Spot) -> StopId {
  drawing.markers.find_min_by(marker => (marker.dots[0].spot - spot).length())
    else panic("a network has a stop")
}
