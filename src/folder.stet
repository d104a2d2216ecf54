// The files in a network's folder: routes.txt, which is only read, layout.json, the layouts that
// were kept, and the maps.
import io
import json
import ./diagram { Drawing, Plan }
import ./exports { CoveredName, Exported, file_name }
import ./fitting { Fitter }
import ./layout { Layout }
import ./network { Network }
import ./route_list
import ./sheets { Sheet }
import ./svg

// Says what went wrong, in words for the designer.
pub data Failure { message: Text }

// Keeps out a second editor, whose saves would overwrite this one's, until the lock is dropped.
pub fn lock(folder: Path) -> io.Lock {
  io.lock("{folder}/", 0s) catch e {
    if e.reason is :busy {
      fail Failure { message: "this folder is open in another editor" }
    }

    fail Failure { message: "{e.unquoted()}" }
  }
}

pub fn read_routes(folder: Path) -> Network {
  text = io.read_text("{folder}/routes.txt") catch e { fail Failure { message: "{e.unquoted()}" } }
  route_list.parse(text) catch mistake {
    fail Failure { message: "routes.txt, {mistake.describe(text)}" }
  }
}

// What the editor knows of layout.json, which she may replace at any time.
pub type LayoutFile {
  // What it held when it was last read, written or kept.
  known: Frozen<List<u8>>? = none,
  // A save that fails may still reach the file.
  attempted: Frozen<List<u8>>? = none,
}

pub fn LayoutFile.new() -> LayoutFile { LayoutFile {} }

fn LayoutFile.knows(self, bytes: [u8]) -> Bool {
  (@known is some(known) and known.value == bytes)
    or (@attempted is some(attempted) and attempted.value == bytes)
}

// Returns none if the file is missing, or holds nothing new.
pub fn LayoutFile.read(edit self, folder: Path) -> Layout? {
  bytes = io.read("{folder}/layout.json") catch e {
    if e.reason is :missing { return none }
    fail Failure { message: "{e.unquoted()}" }
  }

  if @knows(bytes) { return none }
  layout = json.decode_saved<Layout>(bytes) catch e {
    fail Failure { message: "layout.json is damaged: {e}" }
  }

  self = LayoutFile { known: Frozen.of(bytes) }
  layout
}

pub fn read_layout(folder: Path) -> Layout {
  var file = LayoutFile.new()
  file.read(folder) else Layout {}
}

// What she has put in the place of layout.json.
data Replacement { bytes: List<u8> }

// If she has replaced the file, hers is left alone, unless there are edits to save. It's then kept
// first, and its new name is added to `kept`.
pub fn save_layout(
  folder: Path,
  edit file: LayoutFile,
  layout: Layout,
  has_edits: Bool,
  edit kept: List<Text>,
) {
  claim never uses files except [io.update, io.save_new]
  claim if succeeds and has_edits { io.update returned _ }

  contents = Frozen.of(layout.to_json().into_bytes())

  // She may replace it again while the last one is being kept, so each write checks afresh.
  loop {
    hers = file.write_unless_replaced(folder, contents) else return
    if not has_edits { return }
    kept.push(keep(folder, hers.bytes))
    file = LayoutFile { known: Frozen.of(hers.bytes) }
  }
}

// Returns what the file holds, and leaves it there, if that's nothing that the editor knows.
fn LayoutFile.write_unless_replaced(
  edit self,
  folder: Path,
  contents: Frozen<List<u8>>,
) -> Replacement? {
  claim if succeeds and result is none { io.update returned _ }

  var if_it_fails = copy self
  io.update("{folder}/layout.json", had => {
    if had is some(bytes) {
      if not @knows(bytes) { fail Replacement { bytes } }
      if_it_fails.known = Frozen.of(copy bytes)
    }

    if_it_fails.attempted = contents
    copy contents.value
  }) catch e {
    match e {
      Replacement(hers) => return hers
      io.Error(error) => {
        self = if_it_fails
        fail Failure { message: "{error.unquoted()}" }
      }
    }
  }

  self = LayoutFile { known: contents }
  none
}

// Saves the bytes under the first name that's free, and returns it.
fn keep(folder: Path, bytes: [u8]) -> Text {
  var number = 1
  loop {
    name = "layout-kept-{number}.json"
    io.save_new("{folder}/{name}", bytes) catch e {
      if e.reason is not :exists { fail Failure { message: "{e.unquoted()}" } }
      number += 1
      continue
    }

    return name
  }
}

// Writes the network's map and each route's.
pub fn export(folder: Path, network: Network, plan: Plan, unfitted: Drawing) -> Exported {
  proved require unfitted.is_honest_about(network) and plan.is_for(network)
  claim never uses files except [save_unfitted_maps, save_fitted_maps, io.list_names]
  claim if network.printing is not none { save_unfitted_maps never called }

  covered_names = if network.printing is some(printing) {
    all = Fitter.new(network, printing, plan, unfitted).all_sheets() catch refusal {
      fail Failure { message: exports.describe_refusal(refusal, network) }
    }

    save_fitted_maps(folder, network, all)
    exports.covered_on(all, network)
  } else {
    save_unfitted_maps(folder, network, unfitted).map(name => CoveredName { name, map: none })
  }

  exported = Exported { count: network.routes.size + 1, covered_names }
  found = io.list_names("{folder}/maps") catch e {
    return Exported { ..exported, search_failure: "{e.unquoted()}" }
  }

  Exported { ..exported, leftovers: exports.leftovers(found, network) }
}

// Returns the names that are covered.
fn save_unfitted_maps(folder: Path, network: Network, drawing: Drawing) -> List<Text> {
  proved require drawing.is_honest_about(network)
  claim never uses files except [io.make_folders, io.save]
  claim before io.save(_, _) { drawing.troubles.is_empty() }

  // A bus that skips a stop is never drawn as serving it.
  claim before io.save(_, _) {
    every stop in 0..network.stops.size { not drawing.misleads(network, stop) }
  }

  if drawing.troubles.first() is some(trouble) {
    fail Failure { message: trouble.describe(network) }
  }

  artwork = svg.Artwork.new(network, drawing)
  {
    io.make_folders("{folder}/maps")
    save_map(folder, file_name(network, none), artwork.map(none))
    for route in 0..network.routes.size {
      save_map(folder, file_name(network, route), artwork.map(route))
    }
  } catch e {
    fail Failure { message: "{e.unquoted()}" }
  }

  artwork.covered_names()
}

fn save_fitted_maps(folder: Path, network: Network, all: [Sheet]) {
  // No map is written unless all of them can be.
  proved require sheets.are_printable(all, network)
  claim never uses files except [io.make_folders, io.save]

  {
    io.make_folders("{folder}/maps")
    for sheet in all {
      save_map(folder, file_name(network, sheet.featured), svg.fitted_map(network, sheet))
    }
  } catch e {
    fail Failure { message: "{e.unquoted()}" }
  }
}

// The name counts as data, so this refuses a link, which could lead to one of her own files.
fn save_map(folder: Path, name: Str, map: Str) { io.save("{folder}/maps/{name}", map) }
