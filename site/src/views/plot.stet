// A chart's frame and its marks. The marks stretch with the frame and the text doesn't, so a chart
// can be read at any width.
import ./axis { Frame, Point }

pub view Plot(frame: Frame, label: Str, children: view(), ...div) {
  <div class="plot" role="img" aria-label={label} ...>
    for i, tick in frame.y.ticks key i {
      <span class="y-tick" style.bottom="{frame.y.percent(tick.at)}%">
        <span>{tick.label}</span>
      </span>
    }
    for i, tick in frame.x.ticks key i {
      <span class="x-tick" style.left="{frame.x.percent(tick.at)}%">{tick.label}</span>
    }
    children()
  </div>
}

// Draws a path from `Frame.line` or `Frame.dots`, in the color --tone.
pub view Stroke(path: Str, width: F64, ...svg) {
  <svg viewBox="0 0 100 100" preserveAspectRatio="none" ...>
    <path d={path} stroke-width={width}/>
  </svg>
}

// Puts text or a marker at a point. It's centered there, unless its class sets `translate`.
pub view Pin(frame: Frame, at: Point, children: view(), ...span) {
  live place = frame.place(at)

  <span class="pin" style.left="{@place.x}%" style.top="{@place.y}%" ...>children()</span>
}

// Shades `length` whole columns, where each column is centered on a whole number.
pub view Band(frame: Frame, first: Int, length: Int, ...span) {
  live left = frame.x.percent(F64(first) - 0.5)
  live right = frame.x.percent(F64(first + length) - 0.5)

  <span class="band" style.left="{@left}%" style.width="{@right - @left}%" ...></span>
}

// Says what a chart's marks stand for. Each child is a span, which draws its mark as a ::before.
pub view Legend(children: view(), ...p) {<p class="legend" ...>children()</p>}
