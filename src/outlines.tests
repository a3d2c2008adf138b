import math { pi }
import vectors { vec3 }

fn area(outline: Outline) -> F64 {
  var total = 0.0
  for index, spot in outline {
    total += spot.cross(outline[(index + 1) % outline.size]) / 2.0
  }

  total
}

fn has_area(outline: Outline, exact: F64) -> Bool { (area(outline) - exact).abs() < exact * 0.002 }

// The stick is this far across, and leans within the plane.
fn side_view(across: F64) -> View {
  stick = Line { origin: vec3(7.0, across, -3.0), direction: vec3(0.28, 0.0, 0.96) }
  View { right: vec3(1.0, 0.0, 0.0), up: vec3(0.0, 0.0, 1.0), stick }
}

test "a ball's cut shrinks away from its center, but its silhouette doesn't" {
  ball = solid.ball(vec3(500.0, 0.0, 200.0), 100.0)
  expect has_area(side_view(0.0).cut(ball), pi * 50.0 * 50.0)
  expect has_area(side_view(30.0).cut(ball), pi * 40.0 * 40.0)
  expect side_view(51.0).cut(ball).is_empty()
  expect has_area(side_view(51.0).silhouette(ball), pi * 50.0 * 50.0)
}

test "a long, thin plate keeps its shape" {
  plate = solid.box(vec3(0.0, -50.0, 100.0), vec3(2000.0, 50.0, 104.0))
  expect has_area(side_view(0.0).cut(plate), 8000.0)
  expect side_view(0.0).silhouette(plate).size == 4
}

test "a very shallow cone keeps its top" {
  cone = solid.pipe(vec3(0.0, 0.0, 0.0), vec3(0.0, 0.0, 50.0), 20_000.0, 300.0)
  expect has_area(side_view(0.0).silhouette(cone), 50.0 * 10_150.0)
  expect has_area(side_view(0.0).cut(cone), 50.0 * 10_150.0)
}
