// The files in a network's folder: routes.txt, which is only read, layout.json, and the maps.
import io
import json
import ./diagram { Drawing }
import ./layout { Layout }
import ./network { Network }
import ./route_list
import ./svg

// Says what went wrong, in words for the designer.
pub data Failure { message: Text }

// Keeps out a second editor, whose saves would overwrite this one's, until the lock is dropped.
pub fn lock(folder: Path) -> io.Lock {
  io.lock("{folder}/", 0s) catch e {
    if e.reason is :busy {
      fail Failure { message: "this folder is open in another editor" }
    }

    fail Failure { message: "{e.unquoted()}" }
  }
}

pub fn read_routes(folder: Path) -> Network {
  text = io.read_text("{folder}/routes.txt") catch e { fail Failure { message: "{e.unquoted()}" } }
  route_list.parse(text) catch mistake {
    fail Failure { message: "routes.txt, {mistake.describe(text)}" }
  }
}

pub fn read_layout(folder: Path) -> Layout {
  bytes = io.read("{folder}/layout.json") catch e {
    if e.reason is :missing { return Layout {} }
    fail Failure { message: "{e.unquoted()}" }
  }

  json.decode_saved<Layout>(bytes) catch e {
    fail Failure { message: "layout.json is damaged: {e}" }
  }
}

pub fn save_layout(folder: Path, layout: Layout) {
  claim never uses files except [io.save]
  claim before io.save(_, _, durable) { durable }
  claim if succeeds { io.save returned _ }

  io.save("{folder}/layout.json", layout.to_json()) catch e {
    fail Failure { message: "{e.unquoted()}" }
  }
}

// How many maps were written, and what she should look at before they're printed.
pub data Exported { count: Int, covered_names: List<Text> }

// Writes the network's map and each route's.
pub fn export(folder: Path, network: Network, drawing: Drawing) -> Exported {
  proved require drawing.is_honest_about(network)
  claim never uses files except [io.make_folders, io.save]
  claim before io.save(_, _) { drawing.troubles.is_empty() }

  // A bus that skips a stop is never drawn as serving it.
  claim before io.save(_, _) {
    every stop in 0..network.stops.size { not drawing.misleads(network, stop) }
  }

  if drawing.troubles.first() is some(trouble) {
    fail Failure { message: trouble.describe(network) }
  }

  sheet = svg.Sheet.new(network, drawing)
  {
    io.make_folders("{folder}/maps")
    save_map(folder, "network", sheet.map(none))
    for index, route in network.routes {
      save_map(folder, "route-{route.number.percent_encode()}", sheet.map(index))
    }
  } catch e {
    fail Failure { message: "{e.unquoted()}" }
  }

  Exported { count: network.routes.size + 1, covered_names: sheet.covered_names() }
}

// The name counts as data, so this refuses a link, which could lead to one of her own files.
fn save_map(folder: Path, name: Str, page: Str) { io.save("{folder}/maps/{name}.svg", page) }
