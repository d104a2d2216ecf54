import vectors { vec2 }
import ./helpers { Tangle, plan_of }

const everywhere = Rect { low: vec2(-1e9, -1e9), high: vec2(1e9, 1e9) }

fn first_in(plan: Plan, step: F64, view: Rect = everywhere) -> Clash? {
  scale = diagram.export_scale(step)
  first(plan, plan.strands(scale), scale, plan.draw_unfitted(), view)
}

test "bundles on neighboring streets touch once no paper shows between them" {
  plan = plan_of("AB ".repeat(4) + "CD ".repeat(4), "A0,0 B30,0 C20,1 D50,1")
  expect first_in(plan, 39.6) is none
  expect first_in(plan, 39.4) is some(:touch(_, _, spot)) and 20.0 <= spot.x / 39.4 <= 30.0
}

test "strands clash only where they're in view" {
  plan = plan_of("AB CD", "A0,0 B30,0 C20,1 D50,1")
  expect first_in(plan, 6.0, Rect { low: vec2(0.0, -9.0), high: vec2(110.0, 9.0) }) is none
  expect first_in(plan, 6.0, Rect { low: vec2(0.0, -9.0), high: vec2(130.0, 9.0) }) is not none
}

test "a route may not come to touch itself" {
  plan = plan_of("ABCD", "A0,0 B9,0 C9,1 D0,1")
  expect first_in(plan, 7.0) is none and first_in(plan, 6.0) is some(:touch(0, 0, _))
}

test "a bundle that's wider than a step may turn, fork, narrow and be crossed" {
  (routes, pins) = each(
    ("ABC ".repeat(8), "A0,0 B9,0 C9,9"),
    ("ABC ABD CBD ".repeat(3), "A0,0 B9,0 C18,9 D18,-9"),
    ("ABCD ".repeat(2) + "AB ".repeat(3) + "ABC ".repeat(3), "A0,0 B9,0 C11,0 D20,0"),
    ("AB CD ".repeat(8), "A0,0 B20,0 C10,-9 D10,9"),
  )
  expect first_in(plan_of(routes, pins), 20.0) is none
}

test "a crossing may slide around a bend" {
  expect first_in(plan_of("AB ".repeat(8) + "CDE", "A0,0 B20,0 C10,-9 D10,1 E19,10"), 20.0) is none
}

test "strands that cross may not then run into each other" {
  (route, pins) = each(
    ("CDE", "C10,-9 D10,1 E19,1"),
    ("CDE", "C1,-8 D10,1 E19,1"),
    ("CDEFG", "C2,-9 D2,9 E9,9 F9,1 G17,9"),
  )
  plan = plan_of("AB ".repeat(5) + route, "A0,0 B20,0 {pins}")
  expect first_in(plan, 40.0) is none and first_in(plan, 20.0) is some(:touch(_, 5, _))
}

test "a corner needs half of the line on each side of it" {
  plan = plan_of("ABC ".repeat(5), "A0,0 B9,0 C9,1")
  expect first_in(plan, 44.1) is none and first_in(plan, 43.9) is some(:tight_corner(_, _))
  expect first_in(plan, 43.9, Rect { low: vec2(0.0, -99.0), high: vec2(300.0, 99.0) }) is none
}

test "a crossing may grow a little as a cramped corner gets room to round" {
  plan = plan_of("AB HIFBC HFGAFD AFEF EF", "A0,2 B2,0 H2,1 I2,2 F0,0 C2,-2 G1,3 D-2,0 E3,2")
  expect first_in(plan, each(80.0, 104.0, 320.0)) is none
}

test "a corner that rounds out may not come to touch a strand that it was clear of" {
  plan = plan_of("AB CD CDADBED CDADCFED", "A0,3 B-1,3 C1,0 D0,4 E-3,1")
  expect first_in(plan, 80.0) is none
    and first_in(plan, 104.0) is some(:touch(3, 3, spot))
    and rounds_out(plan, 3, 104.0, spot)
}

// Whether a corner of the route near this spot is rounder at this step than it is without paper.
// Any other vertex moves in proportion to the step.
fn rounds_out(plan: Plan, route: Size, step: F64, spot: Spot) -> Bool {
  unfitted_step = plan.draw_unfitted().scale.step
  [unfitted, halfway, widest, here] = [
    unfitted_step,
    5.0 * unfitted_step,
    9.0 * unfitted_step,
    step,
  ].map(
    length => plan.strands(diagram.export_scale(length))[route].vertices.map(vertex => vertex.spot)
  ) else panic("there are four")
  for at, vertex in here {
    is_out_of_line = (unfitted[at].mix(widest[at], 0.5) - halfway[at]).length() > 0.01
    if is_out_of_line and (vertex - spot).length() < 2.0 * pitch { return true }
  }

  false
}

test "only a corner that rounds out clashes on a grid at least as wide as without paper" (
  tangle: Tangle,
) {
  network = tangle.network()
  plan = Plan.new(network, tangle.arrangement(network))
  for times in [1.0, 1.3, 4.0] {
    step = times * plan.draw_unfitted().scale.step
    expect if first_in(plan, step) is some(clash) {
      times > 1.0
        and clash is :touch(route, other, spot)
        and (rounds_out(plan, route, step, spot) or rounds_out(plan, other, step, spot))
    }
  }
}
