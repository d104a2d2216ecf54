// The files in a network's folder: routes.txt, which is only read, layout.json, and the maps.
import io
import json
import ./diagram { Drawing }
import ./layout { Layout }
import ./network { Network }
import ./route_list
import ./svg

// Says what went wrong, in words for the designer.
pub data Failure { message: Text }

// Keeps out a second editor, whose saves would overwrite this one's, until the lock is dropped.
pub fn lock(folder: Path) -> io.Lock {
  io.lock("{folder}/", 0s) catch e {
    if e.reason is :busy {
      fail Failure { message: "this folder is open in another editor" }
    }

    fail Failure { message: "{e.unquoted()}" }
  }
}

pub fn read_routes(folder: Path) -> Network {
  text = io.read_text("{folder}/routes.txt") catch e { fail Failure { message: "{e.unquoted()}" } }
  route_list.parse(text) catch mistake {
    fail Failure { message: "routes.txt, {mistake.describe(text)}" }
  }
}

pub fn read_layout(folder: Path) -> Layout {
  bytes = io.read("{folder}/layout.json") catch e {
    if e.reason is :missing { return Layout {} }
    fail Failure { message: "{e.unquoted()}" }
  }

  json.decode_saved<Layout>(bytes) catch e {
    fail Failure { message: "layout.json is damaged: {e}" }
  }
}

pub fn save_layout(folder: Path, layout: Layout) {
  claim never uses files except [io.save]
  claim before io.save(_, _, durable) { durable }
  claim if succeeds { io.save returned _ }

  io.save("{folder}/layout.json", layout.to_json()) catch e {
    fail Failure { message: "{e.unquoted()}" }
  }
}

// How many maps were written, and what she should look at before they're printed.
pub data Exported {
  count: Int,
  covered_names: List<Text>,
  leftovers: List<Text> = [],
  // Why maps/ couldn't be searched for leftovers, if it couldn't.
  search_failure: Text? = none,
}

// Writes the network's map and each route's.
pub fn export(folder: Path, network: Network, drawing: Drawing) -> Exported {
  proved require drawing.is_honest_about(network)
  claim never uses files except [io.make_folders, io.save, io.list_names]
  claim before io.save(_, _) { drawing.troubles.is_empty() }

  // A bus that skips a stop is never drawn as serving it.
  claim before io.save(_, _) {
    every stop in 0..network.stops.size { not drawing.misleads(network, stop) }
  }

  if drawing.troubles.first() is some(trouble) {
    fail Failure { message: trouble.describe(network) }
  }

  sheet = svg.Sheet.new(network, drawing)
  route_files = network.routes.map(route => "route-{route.number.percent_encode()}.svg")
  {
    io.make_folders("{folder}/maps")
    save_map(folder, "network.svg", sheet.map(none))
    for route, name in route_files { save_map(folder, name, sheet.map(route)) }
  } catch e {
    fail Failure { message: "{e.unquoted()}" }
  }

  exported = Exported { count: route_files.size + 1, covered_names: sheet.covered_names() }
  found = io.list_names("{folder}/maps") catch e {
    return Exported { ..exported, search_failure: "{e.unquoted()}" }
  }

  Exported { ..exported, leftovers: leftovers(found, route_files) }
}

// Returns the routes' maps that were found, but weren't written. A disk that ignores case may keep
// an old file's spelling, so a name that was written and isn't found stands for its other cases.
fn leftovers(found: [Text], written: [Text]) -> List<Text> {
  respelled = written.filter(name => not found.has(name))
  found.filter(name => {
    name.starts_with("route-")
      and name.ends_with(".svg")
      and not written.has(name)
      and not respelled.any(other => other.equals_no_case_ascii(name))
  })
}

// The name counts as data, so this refuses a link, which could lead to one of her own files.
fn save_map(folder: Path, name: Str, page: Str) { io.save("{folder}/maps/{name}", page) }
