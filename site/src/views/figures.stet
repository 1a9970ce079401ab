// The rows that several lists of figures share.
import ../editor
import ../measures
import ../rules/layout { Layout }
import ../rules/mix { days_seconds_in_zarr }
import ../words

pub view ShapeRows(layout: Layout) {
  <dt>"Chunk"</dt>
  <dd>{measures.dimensions(layout.chunk())}</dd>
  <dt>"Chunks in a file"</dt>
  <dd>{measures.dimensions(layout.per_file())}</dd>
  <dt>"Files"</dt>
  <dd>{words.exact(layout.file_count())}</dd>
  <dt>"Largest file"</dt>
  <dd>{words.bytes(layout.largest_file_bytes())}</dd>
}

// How long a day of the curator's mix waits with a layout, whether it's in use or on offer.
pub view WaitRows(layout: Layout, seconds: F64) {
  <dt>"Day's wait"</dt>
  <dd>"≈ {words.wait(seconds)}"</dd>
  if days_seconds_in_zarr(layout, editor.brief.connection, editor.coming) is some(padded) {
    <dt>"Day's wait in Zarr"</dt>
    <dd>"≈ {words.wait(padded)}"</dd>
  }
}
