// The arithmetic of charts.

pub data Point { x: F64, y: F64 }
pub data Tick { at: F64, label: Text }
pub data Axis { low: F64, high: F64, ticks: List<Tick> = [] }

pub fn Axis.degrees(values: [F64]) -> Axis { Axis.covering(values, "°") }

// An axis that has room for all of `values`, and begins and ends on a tick.
pub fn Axis.covering(values: [F64], unit: Str) -> Axis {
  (least, most) = (values.min() else 0.0, values.max() else 0.0)
  step =
    [0.05, 0.1, 0.2, 0.5, 1.0, 2.0, 5.0].first_where(size => most - least <= 6.0 * size) else 10.0
  first = (least / step).floor().to_int_clamped()
  last = max((most / step).ceil().to_int_clamped(), first + 1)
  places = if step < 0.1 { 2 } else if step < 1.0 { 1 } else { 0 }
  ticks = List.filled_by(last - first + 1, n => tick_at(F64(first + n) * step, places, unit))
  Axis { low: F64(first) * step, high: F64(last) * step, ticks }
}

// `reach` is a whole number of degrees.
pub fn Axis.around_zero(reach: F64) -> Axis {
  Axis { low: -reach, high: reach, ticks: [-reach, 0.0, reach].map(at => tick_at(at, 0, "°")) }
}

fn tick_at(at: F64, places: Int, unit: Str) -> Tick {
  Tick { at, label: "{at.to_fixed(places).replace("-", "−")}{unit}" }
}

// How far along the axis a value is, from 0 to 100.
pub fn Axis.percent(self, value: F64) -> F64 { 100.0 * (value - @low) / (@high - @low) }

pub data Frame { x: Axis, y: Axis }

// Where a point is drawn, in percent from the chart's top left corner.
pub fn Frame.place(self, point: Point) -> Point {
  Point { x: @x.percent(point.x), y: 100.0 - @y.percent(point.y) }
}

pub fn Frame.coordinates(self, point: Point) -> Text {
  at = @place(point)
  "{at.x.to_fixed(2)} {at.y.to_fixed(2)}"
}

// An SVG path through the points, with a gap wherever one is none.
pub fn Frame.line(self, points: [Point?]) -> Text {
  var path = "", is_drawing = false
  for given in points {
    if given is some(point) {
      path.add(if is_drawing { "L{@coordinates(point)}" } else { @dots([point]) })
    }

    is_drawing = given is not none
  }

  path
}

// An SVG path of strokes that have no length, which round caps turn into dots.
pub fn Frame.dots(self, points: [Point]) -> Text {
  points.map(point => "M{@coordinates(point)}h0").join("")
}

// An SVG path of an arrow from the origin to `tip`.
pub fn Frame.arrow(self, tip: Point) -> Text {
  (length, heading) = (0.05 * (@x.high - @x.low), tip.y.atan2(tip.x))
  barbs = [heading - 0.45, heading + 0.45].map(angle => {
    Point { x: tip.x - length * angle.cos(), y: tip.y - length * angle.sin() }
  })

  @line([Point { x: 0.0, y: 0.0 }, tip, none, barbs[0], tip, barbs[1]])
}

// Moves labels down, where that's needed to keep each one `gap` below the next higher one. Any
// that would end up under `floor` are stacked on it instead.
pub fn spread(heights: [F64], gap: F64, floor: F64 = -F64.infinity()) -> List<F64> {
  var placed = heights.map(height => height), ceiling = F64.infinity()
  for rank, i in List.filled_by(heights.size, i => i).sorted_by(i => -heights[i]) {
    placed[i] = max(min(heights[i], ceiling), floor + gap * F64(heights.size - 1 - rank))
    ceiling = placed[i] - gap
  }

  placed
}
