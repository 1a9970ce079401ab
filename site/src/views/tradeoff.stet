// A chart of each suggestion's two waits, beside those of the layout in use.
import ../drawing/camera { Point }
import ../drawing/wait_scale { WaitScale }
import ../rules/brief { Rated }

const left = 78.0
const right = 490.0
const top = 12.0
const bottom = 280.0

fn x_for(scale: WaitScale, seconds: F64) -> F64 { left + scale.share(seconds) * (right - left) }
fn y_for(scale: WaitScale, seconds: F64) -> F64 { bottom - scale.share(seconds) * (bottom - top) }

fn point_for(scale: WaitScale, rated: Rated) -> Point {
  Point { x: x_for(scale, rated.map_seconds), y: y_for(scale, rated.town_seconds) }
}

pub view Tradeoff(suggestions: List<Rated>, chosen: Int, in_use: Rated, on.choose: Int) {
  all = suggestions + [in_use]
  scale = WaitScale(all.map(rated => rated.map_seconds) + all.map(rated => rated.town_seconds))
  points = suggestions.map(rated => point_for(scale, rated))
  yours = point_for(scale, in_use)

  <svg viewBox="0 0 520 326" role="img" aria-label="The wait for a map against the wait for a town">
    <Axes scale={scale}/>
    <polyline points={points.map(point => "{point.x},{point.y}").join(" ")}/>
    // A dot is a shortcut for the slider beside the chart, which the keyboard can use.
    for i, point in points key i {
      <circle
        role="presentation"
        class="suggestion"
        class.chosen={i == chosen}
        cx={point.x}
        cy={point.y}
        r={if i == chosen { 7 } else { 3 }}
        on.click={on.choose(i)}
      />
    }
    <circle class="yours" cx={yours.x} cy={yours.y} r="10"/>
    <text class="yours-label" x={yours.x + 12.0} y={yours.y - 10.0}>"Yours"</text>
  </svg>
}

view Axes(scale: WaitScale) {
  <rect x={left} y={top} width={right - left} height={bottom - top} rx="6"/>
  for tick in scale.ticks() {
    (x, y) = (x_for(scale, tick.seconds), y_for(scale, tick.seconds))
    <path d="M{x} {top}V{bottom}M{left} {y}H{right}"/>
    <text class="map-tick" x={x} y={bottom + 17.0} text-anchor="middle">{tick.label}</text>
    <text class="town-tick" x={left - 7.0} y={y} dy="4" text-anchor="end">{tick.label}</text>
  }
  <text x={left + 8.0} y={bottom - 8.0}>"↙ Better for both"</text>
  <text class="title" x={(left + right) / 2.0} y={bottom + 39.0}>"Wait for one day's map"</text>
  <text class="title" transform="translate(13 {(top + bottom) / 2.0}) rotate(-90)">
    "Wait for one town's century"
  </text>
}
