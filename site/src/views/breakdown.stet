// Where one reader's bytes go, in all and along each axis.
import ../drawing/blocks { chunks_per_line, stretch }
import ../drawing/lit { asked_cells, close_up, fetched_cells }
import ../editor
import ../measures
import ../rules/axes { Axis }
import ../rules/cut { Cut }
import ../rules/readers { description }
import ../rules/span { Run }
import ../words

pub view Breakdown() {
  cost = editor.current.cost(editor.seat)
  waste = words.percent(cost.wasted_bytes(), cost.fetched_bytes)

  <div class="breakdown">
    <p class="muted">{description(editor.reader)}</p>
    <dl>
      <dt class="key key-asked">"Asks for"</dt>
      <dd>{words.bytes(cost.wanted_bytes)}</dd>
      <dt class="key key-fetched">"Has to fetch"</dt>
      <dd>{words.bytes(cost.fetched_bytes)}</dd>
      <dt class="key">"Throws away"</dt>
      <dd>"{words.bytes(cost.wasted_bytes())} ({waste})"</dd>
      <dt class="key">"Touches"</dt>
      <dd>"{words.counted(cost.chunks, "chunk")} in {words.counted(cost.files, "file")}"</dd>
    </dl>
    for axis in Axis.all { <Ruler axis={axis}/> }
  </div>
}

view Ruler(axis: Axis) {
  (cut, span) = (editor.layout.cuts.at(axis), editor.request.at(axis))
  reach = cut.reach(editor.layout.edges, span)
  window = close_up(cut, span)

  <div class="ruler ruler-{axis.name}">
    <p>
      <b>{axis.label}</b><span class="place">{measures.place(editor.archive, axis, span)}</span>
    </p>
    <svg viewBox="0 0 1 1" preserveAspectRatio="none" aria-hidden="true">
      <rect class="rest" width="1" height="1"/>
      <g class="ruler-fetched">
        <Bars cut={cut} runs={fetched_cells(cut, span)} window={window} inset={0.0}/>
      </g>
      if chunks_per_line(cut, window) == 1 {
        <path d={stretch(cut, window, window).chunk_lines.map(x => "M{x} 0V1").join("")}/>
      }
      <g class="ruler-asked">
        <Bars cut={cut} runs={asked_cells(cut, span)} window={window} inset={0.25}/>
      </g>
    </svg>
    <p>
      <small class="reach">
        "Uses {words.exact(span.length)} of {words.counted(reach.cells, "cell")}"
        " in {words.counted(reach.chunks, "chunk")}"
      </small>
      if window.size() < cut.size { <small>"close-up"</small> }
    </p>
  </div>
}

view Bars(cut: Cut, runs: List<Run>, window: Run, inset: F64) {
  for i, cells in runs key i {
    bar = stretch(cut, cells, window)
    <rect x={bar.from} y={inset} width={bar.size()} height={1.0 - 2.0 * inset}/>
  }
}
