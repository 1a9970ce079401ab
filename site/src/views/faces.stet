// The faces of the cube and of the blocks in it. Each is drawn in a square whose side is 1.
import ../drawing/blocks { Block, Stretch }
import ../drawing/camera { Camera, Plane }
import ../drawing/land { Land }
import ../rules/axes { Axis }

const stripe_count = 50

// From one pole, over the equator, to the other.
const zone_colors: List<Literal> = [
  "#27408f", "#26709f", "#77629c", "#c4506a", "#77629c", "#26709f", "#27408f",
]

view Placed(camera: Camera, plane: Plane, level: F64, children: view()) {
  frame = camera.frame(plane, level)
  (a, b, origin) = (frame.across, frame.along, frame.origin)

  <g class="face-{plane.name}" transform="matrix({a.x} {a.y} {b.x} {b.y} {origin.x} {origin.y})">
    children()
  </g>
}

// The three faces of a block that are toward the viewer.
pub view NearFaces(camera: Camera, block: Block) {
  for plane in Plane.all {
    (across, along, through) = block.sides(plane)
    level = if camera.faces_high_end(plane) { through.to } else { through.from }
    <Placed camera={camera} plane={plane} level={level}>
      <rect
        class="pane"
        x={across.from}
        y={along.from}
        width={across.size()}
        height={along.size()}
      />
      if plane is :map { <Continents east={across} south={along}/> }
      <Divisions across={across} along={along}/>
    </Placed>
  }
}

// A block's outline on the floor, which shows where on the map it's floating.
pub view Footprint(camera: Camera, block: Block) {
  <Placed camera={camera} plane={:map} level={0.0}>
    <rect
      class="footprint"
      x={block.east.from}
      y={block.south.from}
      width={block.east.size()}
      height={block.south.size()}
    />
  </Placed>
}

// The floor and the two far walls, which are painted with made-up temperatures.
pub view FarFaces(camera: Camera, block: Block, upright: Axis) {
  <linearGradient id="zones-side">
    for i, color in zone_colors key i {
      <stop offset={F64(i) / F64(zone_colors.size - 1)} stop-color={color}/>
    }
  </linearGradient>
  <linearGradient id="zones-map" href="#zones-side" x2="0" y2="1"/>
  for plane in Plane.all {
    (across, along, _) = block.sides(plane)
    <Placed
      camera={camera}
      plane={plane}
      level={if camera.faces_high_end(plane) { 0.0 } else { 1.0 }}
    >
      <rect class="climate" width="1" height="1"/>
      if plane is :map {
        <Continents east={across} south={along}/>
      } else {
        <Stripes upright={upright}/>
      }
      <Divisions across={across} along={along}/>
    </Placed>
  }
}

// The years warm unevenly, and the air cools steadily with height.
fn warmth(upright: Axis, stripe: Int) -> F64 {
  up = F64(stripe) / F64(stripe_count)
  if upright is :time { up * up - 0.25 + 0.2 * F64(stripe * stripe).sin() } else { -up }
}

view Stripes(upright: Axis) {
  height = 1.0 / F64(stripe_count)

  for stripe in 0..stripe_count {
    change = warmth(upright, stripe)
    <rect
      class={if change > 0.0 { "warm" } else { "cool" }}
      y={F64(stripe) * height}
      width="1"
      height={height}
      fill-opacity={change.abs() * 0.7}
    />
  }
}

// The inner <svg> crops the world to the face.
view Continents(east: Stretch, south: Stretch) {
  <svg
    x={east.from}
    y={south.from}
    width={east.size()}
    height={south.size()}
    viewBox="{east.from * 360.0} {south.from * 180.0} {east.size() * 360.0} {south.size() * 180.0}"
    preserveAspectRatio="none"
  >
    <g class="land" transform="translate(180 90) scale(1 -1)">
      for land in Land.all { <polygon points={land.outline}/> }
    </g>
  </svg>
}

view Divisions(across: Stretch, along: Stretch) {
  <path class="chunk-lines" d={grid(across, across.chunk_lines, along, along.chunk_lines)}/>
  <path class="file-lines" d={grid(across, across.file_lines, along, along.file_lines)}/>
}

fn grid(across: Stretch, xs: [F64], along: Stretch, ys: [F64]) -> Text {
  columns = xs.map(x => "M{x.round_to(4)} {along.from.round_to(4)}V{along.to.round_to(4)}")
  rows = ys.map(y => "M{across.from.round_to(4)} {y.round_to(4)}H{across.to.round_to(4)}")
  (columns + rows).join("")
}
