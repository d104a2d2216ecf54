import vectors { vec2 }
import ./helpers { Tangle, arranged, network_of }

const sharp = Scale { step: 100.0, pitch: 10.0, diagonal_pitch: 10.0, rounding: 0.0 }

fn draw_all(all: [Course], scale: Scale) -> List<Strand> {
  lanes = bundles.assign_lanes(all)
  List.filled_by(all.size, route => draw(all[route], lanes[route], scale))
}

fn strands_of(routes: Str, pins: Str, scale: Scale) -> List<Strand> {
  network = network_of(routes)
  draw_all(courses.follow_all(network, arranged(network, pins)), scale)
}

fn distance_to(strand: Strand, spot: Spot) -> F64 {
  List
      .filled_by(strand.vertices.size - 1, at => {
        shapes.distance_to_segment(spot, strand.vertices[at].spot, strand.vertices[at + 1].spot)
      })
      .min_by(distance => distance)
    else panic("a strand has a segment")
}

test "routes in both directions lie side by side, about the middle of the street" {
  spots = strands_of("AB BA AB", "A0,0 B2,0", sharp).map(strand => strand.locate(100.0).1)
  expect spots.sorted_by(spot => spot.y)
    == [vec2(100.0, -10.0), vec2(100.0, 0.0), vec2(100.0, 10.0)]
}

test "a bundle's strands stay apart around every corner" {
  corner = each("C6,3", "C3,3", "C0,3", "C3,-3", "C0,-3")
  scale = Scale { ..sharp, rounding: each(0.0, 12.0) }
  all = strands_of("ABC CBA ABC ABC", "A0,0 B3,0 {corner}", scale)
  for a, strand in all {
    for b, other in all {
      if a != b {
        expect strand.vertices.all(vertex => distance_to(other, vertex.spot) > 9.0)
      }
    }
  }
}

test "routes that turn back together go around each other, and don't cross" {
  scale = Scale { ..sharp, rounding: each(0.0, 12.0) }
  all = strands_of("ABA ABA ABA", each("A0,0 B3,0", "A0,0 B-3,3"), scale)
  for at, strand in all {
    for other in all[..at] {
      theirs = other.segments(8.0)
      expect not strand.segments(8.0).any(mine => theirs.any(segment => segment.touches(mine)))
    }
  }
}

test "a strand is level, upright or diagonal, except where it turns or changes lane" (
  tangle: Tangle,
) {
  network = tangle.network()
  all = courses.follow_all(network, tangle.arrangement(network))

  // A corner grows with its bundle. With strands this fine, even 64 of them turn within the outer
  // three tenths of a step.
  fine = Scale { ..sharp, pitch: 0.25, diagonal_pitch: 0.25, rounding: 4.0 }
  for route, strand in draw_all(all, fine) {
    var distance = 0
    for step in all[route].steps {
      from = strand.locate(sharp.pixels(distance + step.length * 3 / 10)).1
      to = strand.locate(sharp.pixels(distance + step.length * 7 / 10)).1
      expect (to - from - vec2(F64(step.dx), F64(step.dy)) * 40.0).length() < 0.01
      distance += step.length
    }
  }
}
