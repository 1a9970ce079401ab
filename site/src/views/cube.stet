// The turning cube, with the chunks that a request touches lit up.
import icons { Icon }
import extra/gestures
import ../drawing/blocks { Block, chunks_per_line, scene_for }
import ../drawing/camera { Camera }
import ../drawing/lit { whole_axis }
import ../editor
import ../measures
import ../rules/axes { Axis }
import ../rules/layout { Layout }
import ../words
import ./faces { FarFaces, Footprint, NearFaces }

const radians_a_second = 0.14
const radians_a_pixel = 0.008
const radians_a_key = 0.15

var camera = Camera {}
var pointers = gestures.Pointers.new()
var is_turning = not Window.matches_media("(prefers-reduced-motion: reduce)")

live scene = scene_for(editor.layout, editor.request, editor.upright)

task turn {
  run while @is_turning and @pointers.count() == 0

  var last_frame = await Window.next_frame()
  loop {
    now = await Window.next_frame()

    // A hidden tab gets no frames, so the gap is limited.
    @camera.swing(-radians_a_second * min(now - last_frame, 50.0) / 1000.0, 0.0)
    last_frame = now
  }
}

fn drag(event: PointerEvent) {
  motion = @pointers.move(event) else return
  @camera.swing(-motion.dx * radians_a_pixel, motion.dy * radians_a_pixel)
}

pub view Cube() {
  <figure>
    <Toolbar/>
    <svg
      id="cube"
      viewBox="-260 -230 520 460"
      role="img"
      tabindex="0"
      aria-label="The archive as a cube, with the fetched chunks lit. Drag it or use the arrow keys."
      on.pointerdown={@pointers.press(event)}
      on.pointermove={drag(event)}
      on.pointerup={@pointers.lift(event)}
      on.pointercancel={@pointers.cancel(event)}
      on.keydown.left.prevent={@camera.swing(radians_a_key, 0.0)}
      on.keydown.right.prevent={@camera.swing(-radians_a_key, 0.0)}
      on.keydown.up.prevent={@camera.swing(0.0, -radians_a_key)}
      on.keydown.down.prevent={@camera.swing(0.0, radians_a_key)}
    >
      <g class="walls">
        <FarFaces camera={@camera} block={@scene.archive} upright={editor.upright}/>
      </g>
      for i, block in @scene.fetched key i { <Footprint camera={@camera} block={block}/> }
      <g class="fetched"><Blocks blocks={@scene.fetched}/></g>
      <g class="asked"><Blocks blocks={@scene.asked}/></g>
      <g class="glass"><NearFaces camera={@camera} block={@scene.archive}/></g>
      <Labels/>
    </svg>
    <figcaption>
      <span class="key key-asked">"Asked for"</span>
      <span class="key key-fetched">"Fetched"</span>
      <span class="key key-file">"File edge"</span>
      <span id="cube-scale">{scale_note(editor.layout, editor.upright)}</span>
    </figcaption>
  </figure>
}

view Toolbar() {
  <div class="toolbar">
    <div class="segmented" role="group" aria-label="Upright axis">
      for axis in [Axis.time, Axis.height] {
        <button
          class="small"
          aria-pressed={editor.upright == axis}
          on.click={editor.stand_on(axis)}
        >
          "{axis.label} up"
        </button>
      }
    </div>
    <button class="ghost small" on.click={@is_turning = not @is_turning}>
      if @is_turning {
        <Icon name={icons.pause}/>"Pause"
      } else {
        <Icon name={icons.rotate_3d}/>"Turn"
      }
    </button>
  </div>
}

// The farther block is painted first.
view Blocks(blocks: List<Block>) {
  ordered = if @camera.faces_high_end(:side) { blocks } else { blocks.reversed() }

  for i, block in ordered key i { <g><NearFaces camera={@camera} block={block}/></g> }
}

view Labels() {
  is_south_near = @camera.faces_high_end(:front)
  pole = @camera.project(0.5, if is_south_near { 1.2 } else { -0.2 }, 0.0)
  seam = @camera.project(if @camera.faces_high_end(:side) { 1.14 } else { -0.14 }, 0.5, 0.0)
  edge = @camera.left_edge(0.5)
  length = measures.extent(editor.archive, editor.upright, editor.archive.size.at(editor.upright))

  <text x={pole.x} y={pole.y + 10.0} text-anchor="middle">
    if is_south_near { "South Pole" } else { "North Pole" }
  </text>
  <text x={seam.x} y={seam.y + 10.0} text-anchor="middle">"180° seam"</text>
  <text transform="translate({edge.x - 10.0} {edge.y}) rotate(-90)" text-anchor="middle">
    "{editor.upright.label}, {length} →"
  </text>
}

// Says so when there are too many chunks to draw each one.
fn scale_note(layout: Layout, upright: Axis) -> Text {
  strides = [upright, :latitude, :longitude].map(axis => {
    cut = layout.cuts.at(axis)
    chunks_per_line(cut, whole_axis(cut))
  })

  if strides.all(stride => stride == 1) { return "Each block is one chunk" }
  "Each block is {strides.map(stride => words.exact(stride)).join(" × ")} chunks"
}
