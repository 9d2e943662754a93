test "a quarter circle has the length, middle and ends that it should" {
  arc = Arc { from: at(0.0, -100.0), to: at(100.0, 0.0), turn: 90.0 }
  expect arc.length().to_fixed(1) == "157.1"
  expect arc.point(arc.length() / 2.0).svg() == "70.7 -70.7"
  expect arc.point(arc.length()).distance_to(arc.to) < 0.001
  expect arc.heading(arc.length()).to_fixed(0) == "90"
  expect arc.svg() == "M 0.0 -100.0 A 100.0 100.0 0 0 1 100.0 0.0"
}

test "an arc that turns the other way bulges on the other side" {
  arc = Arc { from: at(0.0, -100.0), to: at(100.0, 0.0), turn: -90.0 }
  expect arc.point(arc.length() / 2.0).svg() == "29.3 -29.3"
  expect arc.svg() == "M 0.0 -100.0 A 100.0 100.0 0 0 0 100.0 0.0"
}
