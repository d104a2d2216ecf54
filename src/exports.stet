// What an export tells her: its maps' names, why it's refused, and what to look at before printing.
// Nothing here touches a file.
import ./fitting
import ./network { Network, StopId }
import ./sheets { Sheet }

// `map` is the first on which it's covered. It's none if there's no paper, so all maps are alike.
pub data CoveredName { name: Text, map: Text? }

fn CoveredName.place(self) -> Text { @map.map(map => " in {map}") else "" }

// How many maps were written, and what she should look at before they're printed.
pub data Exported {
  count: Int,
  covered_names: List<CoveredName>,
  leftovers: List<Text> = [],
  // Why maps/ couldn't be searched for leftovers, if it couldn't.
  search_failure: Text? = none,
}

// For the command line, which lists them all.
pub fn Exported.warnings(self) -> List<Text> {
  var warnings = @covered_names.map(covered => {
    "the name of {covered.name} lies over a line, a marker or another name{covered.place()}"
  })

  for name in @leftovers {
    warnings.push("maps/{name} is left over, and wasn't written by this export")
  }

  if @search_failure is some(reason) { warnings.push("can't look for left-over maps: {reason}") }
  warnings
}

// For the editor, which has less room.
pub fn Exported.notice(self) -> Text {
  var notice = "Exported {@count} maps to maps/."
    + summary(@covered_names.map(covered => covered.name + covered.place()), "name", "covered")
    + summary(@leftovers, "map", "left over")
  if @search_failure is some(reason) { notice.add(" Can't look for left-over maps: {reason}.") }
  notice
}

// Counts the items, and gives the first.
fn summary(items: [Text], noun: Str, state: Str) -> Text {
  match items {
    [] => ""
    [only] => " 1 {noun} is {state}: {only}."
    [first, ..] => " {items.size} {noun}s are {state}, starting with {first}."
  }
}

pub fn file_name(network: Network, featured: Size?) -> Text {
  route = featured else return "network.svg"
  "route-{network.routes[route].number.percent_encode()}.svg"
}

pub fn describe_refusal(refusal: fitting.Refusal, network: Network) -> Text {
  advice = if refusal.smallest is some(paper) {
    "The smallest paper that it would fit is {paper.describe()}"
  } else {
    "It would fit none of the A sizes"
  }

  "{file_name(network, refusal.featured)} doesn't fit: {refusal.misfit.describe(network)}. {advice}"
}

// Lists each stop once, in listed order.
pub fn covered_on(all: [Sheet], network: Network) -> List<CoveredName> {
  var first_maps = Map<StopId, Text>()
  for sheet in all {
    for stop in sheet.covered_stops() {
      _ = first_maps.get_or_insert(stop, file_name(network, sheet.featured))
    }
  }

  first_maps.keys().sorted().map(stop => {
    CoveredName { name: network.stops[stop], map: first_maps.get(stop) }
  })
}

// Returns the routes' maps that were found, but weren't written. A disk that ignores case may keep
// an old file's spelling, so a name that was written and isn't found stands for its other cases.
pub fn leftovers(found: [Text], network: Network) -> List<Text> {
  written = List.filled_by(network.routes.size, route => file_name(network, route))
  respelled = written.filter(name => not found.has(name))
  found.filter(name => {
    name.starts_with("route-")
      and name.ends_with(".svg")
      and not written.has(name)
      and not respelled.any(other => other.equals_no_case_ascii(name))
  })
}
