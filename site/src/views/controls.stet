// The panel where the curator describes the archive and shapes its chunks.
import ../editor
import ../measures
import ../rules/archive { Cadence, Sample }
import ../rules/axes { Axis }
import ../rules/cut { Cut, Edges }
import ../rules/layout { Precision }
import ../rules/span { max_length }
import ../words
import ./inputs { CountField, LengthSlider }

pub view Controls() {
  <aside aria-label="Layout choices">
    <ArchiveControls/>
    <section>
      <h2>
        "Chunk shape" <output id="chunk-size">{words.bytes(editor.layout.chunk_bytes())}</output>
      </h2>
      for axis in Axis.all { <ChunkSide axis={axis}/> }
    </section>
    <FileControls/>
    <NumberControls/>
  </aside>
}

view ArchiveControls() {
  live chosen = Sample.all.first_where(sample => sample.archive() == editor.archive)

  <section>
    <h2>"Archive" <output id="data-size">{words.bytes(editor.layout.data_bytes())}</output></h2>
    <select
      aria-label="Archive"
      value={@chosen}
      on.change={if value is some(sample) { editor.load(sample) }}
    >
      if @chosen is none { <option value="">"Your own archive"</option> }
      for sample in Sample.all { <option value={sample.name}>{sample.label}</option> }
    </select>
    <details>
      <summary>"Change its dimensions"</summary>
      <div class="pairs">
        for axis in Axis.all {
          <label>
            {axis.label}
            <CountField
              name="{axis.label} size"
              count={editor.archive.size.at(axis)}
              most={max_length}
              on.pick={editor.set_size(axis, value)}
            />
          </label>
        }
        <select
          aria-label="Time step"
          value={editor.archive.cadence}
          on.change={editor.set_cadence(value)}
        >
          for cadence in Cadence.all { <option value={cadence.name}>{cadence.label}</option> }
        </select>
      </div>
    </details>
  </section>
}

fn pieces(cut: Cut) -> Text {
  count = words.counted(cut.chunk_count(), "chunk")
  rest = cut.size % cut.chunk
  if rest == 0 { count } else { "{count}, last has {words.exact(rest)}" }
}

view ChunkSide(axis: Axis) {
  cut = editor.layout.cuts.at(axis)
  name = "{axis.label} chunk"

  <div class="chunk-side">
    <p>
      <b>{axis.label}</b>
      <small>"{measures.extent(editor.archive, axis, cut.chunk)} · {pieces(cut)}"</small>
    </p>
    <LengthSlider
      name={name}
      length={cut.chunk}
      stops={measures.stops(editor.archive, axis)}
      on.slide={editor.set_chunk(axis, value)}
    />
    <CountField
      name={name}
      count={cut.chunk}
      most={cut.size}
      on.pick={editor.set_chunk(axis, value)}
    />
  </div>
}

view FileControls() {
  <section>
    <h2>
      "Chunks in a file"
      <output id="per-file">{words.brief(F64(editor.layout.chunks_per_file()))}</output>
    </h2>
    <div class="fours">
      for axis in Axis.all {
        cut = editor.layout.cuts.at(axis)
        <label>
          {axis.label}
          <CountField
            name="{axis.label} chunks in a file"
            count={cut.per_file}
            most={cut.chunk_count()}
            on.pick={editor.set_per_file(axis, value)}
          />
        </label>
      }
    </div>
  </section>
}

table edges_label(edges: Edges) -> Str {
  :padded  => "Padded"
  :trimmed => "Stored short"
}

view NumberControls() {
  <section>
    <h2>"Numbers"</h2>
    <div class="pairs">
      <label>
        "Precision"
        <select value={editor.layout.precision} on.change={editor.set_precision(value)}>
          for precision in Precision.all {
            <option value={precision.name}>{precision.label}</option>
          }
        </select>
      </label>
      <label>
        "Partial chunks"
        <select value={editor.layout.edges} on.change={editor.set_edges(value)}>
          for edges in Edges.all { <option value={edges.name}>{edges_label(edges)}</option> }
        </select>
      </label>
    </div>
    <small>"Keeps steps of {editor.layout.precision.step}."</small>
  </section>
}
