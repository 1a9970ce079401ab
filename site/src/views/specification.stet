// What the curator takes away: each reader's costs, and the layout as a document.
import browser
import fields
import icons { Icon }
import extra/code_view
import extra/data_table
import widgets/tabs
import ../documents
import ../editor
import ../rules/plan { Plan }
import ../rules/roster { Seat }
import ../words

table Paper     | file_name: Str {
  specification | "layout.txt"
  zarr          | "zarr.json"
}

// The floats only sort the table. Its cells are written from the exact counts. `reader` is the
// seat's one digit, as text, since a column of numbers would be set to the right.
data Row {
  seat: Seat,
  reader: Text,
  chunks: F64,
  files: F64,
  asked: F64,
  fetched: F64,
  wasted: F64,
}

Row is fields.Fields

fn row_for(plan: Plan, seat: Seat) -> Row {
  cost = plan.cost(seat)
  Row {
    seat,
    reader: "{seat}",
    chunks: F64(cost.chunks),
    files: F64(cost.files),
    asked: F64(cost.wanted_bytes),
    fetched: F64(cost.fetched_bytes),
    wasted: F64(cost.wasted_bytes()),
  }
}

fn cell_text(plan: Plan, seat: Seat, field: Str) -> Text {
  cost = plan.cost(seat)
  match field {
    "chunks" => words.exact(cost.chunks)
    "files" => words.exact(cost.files)
    "asked" => words.bytes(cost.wanted_bytes)
    "fetched" => words.bytes(cost.fetched_bytes)
    "wasted" => words.bytes(cost.wasted_bytes())
    else => plan.roster.name(seat)
  }
}

pub view Specification() {
  <section class="panel" id="specification">
    <hgroup>
      <h2>"Layout specification"</h2>
      <p>"What each reader pays for this layout, and the whole of it to the byte."</p>
    </hgroup>
    <ReaderTable/>
    <Papers/>
  </section>
}

view ReaderTable() {
  live columns = [
    data_table.column("reader", "Request"),
    data_table.column("chunks", "Chunks", numeric: true),
    data_table.column("files", "Files", numeric: true),
    data_table.column("asked", "Asked for", numeric: true),
    data_table.column("fetched", "Fetched", numeric: true),
    data_table.column("wasted", "Wasted", numeric: true),
  ]
  live rows = editor.paced.roster.seats().map(seat => row_for(editor.paced, seat))
  live table = data_table.table(@rows, row => row.reader, @columns)

  <data_table.Table table={@table} label="What each reader fetches">
    view cell(row, field) { {cell_text(editor.paced, row.seat, field)} }
  </data_table.Table>
}

view Papers() {
  var paper = Paper.specification
  live text = match @paper {
    :specification => documents.specification(editor.paced)
    :zarr => documents.zarr_metadata(editor.layout)
  }

  <div class="row">
    <tabs.Tabs
      id="papers"
      aria-label="Documents"
      items={Paper.all}
      selected={@paper}
      on.select={@paper = value}
    >
      view label(choice) { {choice.file_name} }
    </tabs.Tabs>
    <button class="end" on.click={Files.download(File([@text], @paper.file_name))}>
      <Icon name={icons.download}/>"Download"
    </button>
  </div>
  <tabs.Panel id="papers" class="paper">
    if @paper is :zarr and editor.layout.grows_in_zarr() { <PaddingWarning/> }
    <code_view.Code text={@text} title={@paper.file_name} line_numbers={false}/>
  </tabs.Panel>
}

view PaddingWarning() {
  (padded, limits) = (editor.layout.padded(), editor.brief.limits)

  <p class="alert warning">
    "Zarr always pads partial chunks. Set them to Padded to see the sizes that it will store."
    if not limits.allow_size(padded) {
      " Zarr's largest file, of {words.bytes(padded.largest_file_bytes())}, is over the limit of "
      "{words.exact_bytes(limits.file_bytes)}."
    }
  </p>
}
