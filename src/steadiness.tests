// The check is proved to equal the rule, so these try the rule's wording too.
import ./grid { Heading }

fn course(x: Int, y: Int, take steps: List<Heading>) -> Course {
  Course { start: Point { x, y }, steps, calls: [] }
}

// Reads each route's lanes, as in "0/2 0/2, 1/2 1/2".
fn lanes_of(text: Str) -> List<List<Lane>> {
  text.split(',')
    .map(route => route.words().map(word => Lane { position: word[0] - '0', count: word[2] - '0' }))
}

test "two routes may not swap sides while they go on together, in either direction" {
  eastward = course(0, 0, [:east, :south_east])
  expect is_steady([eastward, eastward], lanes_of("0/2 0/2, 1/2 1/2"))
  expect not is_steady([eastward, eastward], lanes_of("0/2 1/2, 1/2 0/2"))

  westward = course(2, 1, [:north_west, :west])
  expect is_steady([eastward, westward], lanes_of("0/2 0/2, 0/2 0/2"))
  expect not is_steady([eastward, westward], lanes_of("0/2 1/2, 1/2 0/2"))
}

test "a third route may join between two, but that doesn't let them swap" {
  all = [course(0, 0, [:east, :east]), course(0, 0, [:east, :east]), course(1, 0, [:east])]
  expect is_steady(all, lanes_of("0/2 0/3, 1/2 2/3, 1/3"))
  expect not is_steady(all, lanes_of("0/2 2/3, 1/2 0/3, 1/3"))
}

test "a route that leaves may come back on the other side" {
  all = [course(0, 0, [:east, :east, :east]), course(0, 0, [:east, :south, :north_east, :east])]
  expect is_steady(all, lanes_of("0/2 0/1 1/2, 1/2 0/1 0/1 0/2"))
}

fn ring(laps: Int) -> Course {
  steps = List.filled(laps, copy [Heading.east, :south, :north_west][..]).flat_map(lap => copy lap)
  Course { ..course(0, 0, steps), is_ring: true, laps }
}

test "a ring's first stop is no place to swap, whichever way the other route passes it" {
  (along, against) = (course(1, 1, [:north_west, :east]), course(1, 0, [:west, :south_east]))
  expect is_steady([ring(1), along], lanes_of("0/2 0/1 0/2, 1/2 1/2"))
  expect not is_steady([ring(1), along], lanes_of("0/2 0/1 1/2, 0/2 1/2"))
  expect is_steady([ring(1), against], lanes_of("0/2 0/1 0/2, 0/2 0/2"))
  expect not is_steady([ring(1), against], lanes_of("0/2 0/1 1/2, 0/2 1/2"))
}

test "a ring that laps twice may cross itself, but not a route between its laps" {
  expect is_steady([ring(2)], lanes_of("0/2 0/2 0/2 1/2 1/2 1/2"))
  expect is_steady([ring(2), ring(1)], lanes_of("0/3 0/3 0/3 1/3 1/3 1/3, 2/3 2/3 2/3"))
  expect not is_steady([ring(2), ring(1)], lanes_of("0/3 0/3 0/3 2/3 2/3 2/3, 1/3 1/3 1/3"))
}

test "every strand needs a lane of its own, even a route's way back" {
  all = [course(0, 0, [:east, :west])]
  expect is_steady(all, lanes_of("0/2 0/2"))
  expect not is_steady(all, lanes_of(each("0/1 0/1", "0/2 1/2", "0/1 0/2", "2/2 2/2", "0/2")))
}
