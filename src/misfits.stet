// The reasons why a sheet can't be printed on its paper.
import ./markers { Trouble }
import ./network { Network, StopId }

pub type Misfit =
  // These can't stay within the margins.
  | long_title
  | large_legend
  | wide_lines
  | long_name(StopId)
  | stray_name(StopId)
  // These need a wider grid.
  | no_room(Trouble)
  | tight_corner(route: Size, near: StopId)
  | touch(route: Size, other: Size, near: StopId)

// The place to mend, if there is one.
pub fn Misfit.stop(self) -> StopId? {
  match self {
    :long_title | :large_legend | :wide_lines => none
    :no_room(trouble) => trouble.stop()
    :long_name(stop) | :stray_name(stop) | :tight_corner(_, stop) | :touch(_, _, stop) => stop
  }
}

pub fn Misfit.describe(self, network: Network) -> Text {
  (routes, stops) = (network.routes, network.stops)
  match self {
    :long_title => "the title can't stay within the margins"
    :large_legend => "the legend can't stay within the margins"
    :wide_lines => "the lines and their markers can't stay within the margins"
    :long_name(stop) => "the name of {stops[stop]} can't stay within the margins"
    :stray_name(stop) => "the name of {stops[stop]} can't stay at its stop within the margins"
    :no_room(trouble) => "a stop has no room, as {trouble.describe(network)}"
    :tight_corner(route, near) =>
      "a corner of route {routes[route].number} has no room near {stops[near]}"
    :touch(route, other, near) if route == other =>
      "the strand of route {routes[route].number} would touch itself near {stops[near]}"
    :touch(route, other, near) => "the strands of routes {routes[route].number} and {routes[other].number} would touch near {stops[near]}"
  }
}
