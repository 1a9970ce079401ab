// What the layout takes to store, and whether that's within the limits.
import ../editor
import ../words

pub view Totals() {
  (layout, limits) = (editor.layout, editor.current.brief.limits)

  <dl class="totals">
    <div>
      <dt>"Stored"</dt>
      <dd class="figure">{words.bytes(layout.stored_bytes())}</dd>
      <dd>"{words.percent(layout.padding_bytes(), layout.stored_bytes())} is padding"</dd>
    </div>
    <div>
      <dt>"Chunks"</dt>
      <dd class="figure">{words.brief(F64(layout.chunk_count()))}</dd>
      <dd>"{words.brief(F64(layout.partial_chunk_count()))} partial, at the edges"</dd>
    </div>
    <div>
      <dt>"Files"</dt>
      <dd class="figure">{words.brief(F64(layout.file_count()))}</dd>
      <Verdict is_allowed={limits.allow_count(layout)} limit={words.exact(limits.files)}/>
    </div>
    <div>
      <dt>"Largest file"</dt>
      <dd class="figure">{words.bytes(layout.largest_file_bytes())}</dd>
      <Verdict is_allowed={limits.allow_size(layout)} limit={words.exact_bytes(limits.file_bytes)}/>
    </div>
  </dl>
}

view Verdict(is_allowed: Bool, limit: Str) {
  if is_allowed {
    <dd><span class="success">"Within the limit of {limit}"</span></dd>
  } else {
    <dd><strong class="danger">"Over the limit of {limit}"</strong></dd>
  }
}
