test "an axis covers its values with round ticks" {
  expect Axis.degrees([1.7, 3.6]).ticks.map(tick => tick.label)
    == ["1.5°", "2.0°", "2.5°", "3.0°", "3.5°", "4.0°"]
  expect Axis.degrees([-3.0, 12.0]).ticks.map(tick => tick.label)
    == ["−5°", "0°", "5°", "10°", "15°"]
  expect Axis.degrees([]).ticks.size == 2
}

test "a line has a gap where a point is missing, and higher values are higher up" {
  frame = Frame { x: Axis { low: 0.0, high: 4.0 }, y: Axis { low: 10.0, high: 20.0 } }
  points: List<Point?> = [
    Point { x: 0.0, y: 10.0 },
    Point { x: 1.0, y: 20.0 },
    none,
    Point { x: 4.0, y: 12.0 },
  ]
  expect frame.line(points) == "M0.00 100.00h0L25.00 0.00M100.00 80.00h0"
}

expect spread([4.5, 9.0, 5.0, 4.0], 1.0) == [4.0, 9.0, 5.0, 3.0]

test "labels that would drop under the floor are stacked on it" {
  expect spread([1.5, 9.0, 1.5, 1.5], 1.0, floor: 1.0) == [3.0, 9.0, 2.0, 1.0]
}
