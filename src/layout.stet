// The arrangement as it's saved. It goes by the stops' names, so it outlasts changes to the routes.
import json { Json }
import ./arrangement { Arrangement }
import ./grid { Bend, Coordinate, Point }
import ./network { Network, StopId, key_of }
import ./placement

pub data Pin { stop: Text, x: Coordinate, y: Coordinate }
pub data ChosenBend { from: Text, toward: Text, is_diagonal_first: Bool }
pub data Layout { pins: List<Pin> = [], bends: List<ChosenBend> = [] }

pub Layout is Json { is_saved = true }

fn ids_by_name(network: Network) -> Map<Text, StopId> {
  var ids = Map<Text, StopId>()
  for stop, name in network.stops { ids[key_of(name)] = stop }
  ids
}

// Returns the saved arrangement, with pins added for any stops that now need them.
pub fn Layout.arrange(self, network: Network) -> Arrangement {
  ids = ids_by_name(network)
  var arrangement = Arrangement.new(network.stops.size)
  for pin in @pins {
    stop = ids.get(key_of(pin.stop)) else continue

    // A stop that's back in service may find its spot taken. It's then placed as a new one is.
    _ = arrangement.pin(stop, Point { x: pin.x, y: pin.y })
  }

  for bend in @bends {
    from = ids.get(key_of(bend.from)) else continue
    toward = ids.get(key_of(bend.toward)) else continue
    arrangement.bends[(from, toward)] = if bend.is_diagonal_first {
      Bend.diagonal_first
    } else {
      Bend.straight_first
    }
  }

  placement.complete(network, edit arrangement)
  arrangement
}

// Returns the layout to save. It keeps what this one has for stops that the network lacks, so that
// a slip in the list of routes loses nothing. Those come last, and so have the last claim to a
// spot.
pub fn Layout.updated(self, network: Network, arrangement: Arrangement) -> Layout {
  var layout = Layout {}
  for stop, pin in arrangement.pins {
    if pin is some(point) {
      layout.pins.push(Pin { stop: network.stops[stop], x: point.x, y: point.y })
    }
  }

  for (from, toward), bend in arrangement.bends {
    layout.bends.push(ChosenBend {
      from: network.stops[from],
      toward: network.stops[toward],
      is_diagonal_first: bend is :diagonal_first,
    })
  }

  ids = ids_by_name(network)
  layout.pins.append(@pins.filter(pin => not ids.has(key_of(pin.stop))))
  layout.bends.append(@bends.filter(bend => {
    not (ids.has(key_of(bend.from)) and ids.has(key_of(bend.toward)))
  }))

  layout
}

pub fn Layout.to_json(self) -> Text { json.pretty(json.encode(self)) + "\n" }
