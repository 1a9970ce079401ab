// The controls for a request of the curator's own. People count cells from 1 here.
import ../editor
import ../measures
import ../rules/axes { Axis }
import ../rules/cost { last_start }
import ./inputs { CountField, LengthSlider }

pub view OwnRequest() {
  <div class="own-request">
    for axis in Axis.all { <SpanControls axis={axis}/> }
  </div>
}

view SpanControls(axis: Axis) {
  (span, size) = (editor.request.at(axis), editor.archive.size.at(axis))
  last = last_start(axis, size, span.length)

  <div class="span">
    <b>{axis.label}</b>
    <small>"Start"</small>
    <input
      type="range"
      aria-label="{axis.label} start slider"
      min="1"
      max={last + 1}
      disabled={last == 0}
      value={span.start + 1}
      on.input={editor.move_request(axis, value - 1)}
    />
    <CountField
      name="{axis.label} start"
      count={span.start + 1}
      most={last + 1}
      on.pick={editor.move_request(axis, value - 1)}
    />
    <small>"Length"</small>
    <LengthSlider
      name="{axis.label} length"
      length={span.length}
      stops={measures.stops(editor.archive, axis)}
      on.slide={editor.resize_request(axis, value)}
    />
    <CountField
      name="{axis.label} length"
      count={span.length}
      most={size}
      on.pick={editor.resize_request(axis, value)}
    />
  </div>
}
