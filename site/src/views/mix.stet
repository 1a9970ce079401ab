// How often each reader comes, and what a day of them costs.
import fields
import extra/data_table
import ../editor
import ../rules/mix { most_times }
import ../rules/roster { Seat }
import ../words
import ./best_for_mix { BestForMix }
import ./figures { WaitRows }
import ./inputs { CountField }

// Each seat's part of the day's wait.
live waits = editor.mix.map(demand => demand.seconds(editor.layout, editor.brief.connection))

pub view Mix() {
  <section class="panel" id="mix">
    <hgroup>
      <h2>"Your mix"</h2>
      <p>"Say how often each request is made. It's paid for in full each time."</p>
    </hgroup>
    <div class="mix">
      <Counts/>
      <div class="outcome">
        if editor.coming.is_empty() {
          <p class="alert" id="no-counts">"Give at least one reader a count above 0."</p>
        } else {
          <Day/>
          <BestForMix/>
        }
      </div>
    </div>
  </section>
}

data Row is fields.Fields { seat: Seat, name: Text, times: Int, seconds: F64, others_seconds: F64 }

fn row_for(seat: Seat) -> Row {
  Row {
    seat,
    name: editor.roster.name(seat),
    times: editor.roster.times(seat),
    seconds: @waits[seat],
    others_seconds: @waits[..seat].sum() + @waits[seat + 1..].sum(),
  }
}

view Counts() {
  // Sorting would move a row away while its count was being set.
  live columns = [
    data_table.column("name", "Reader", sortable: false),
    data_table.column("times", "Times a day", sortable: false, numeric: true),
    data_table.column("seconds", "Share of wait", sortable: false, numeric: true),
  ]
  live rows = editor.roster.seats().map(seat => row_for(seat))
  live table = data_table.table(@rows, row => "{row.seat}", @columns)

  <data_table.Table table={@table} label="How often each reader comes" cards={false}>
    view cell(row, field) {
      match field {
        "times" => <CountField
          name="{row.name} times a day"
          count={row.times}
          least={0}
          most={most_times}
          on.pick={editor.set_times(row.seat, value)}
        />
        "seconds" => <span class="share">
          if row.times == 0 { "0%" } else { {words.share(row.seconds, row.others_seconds)} }
        </span>
        else => <span class="name">{row.name}</span>
      }
    }
  </data_table.Table>
}

view Day() {
  day = editor.current.day()
  wasted = day.wasted_bytes()

  <h3>"A day with the layout in use"</h3>
  <dl id="day" class="figures">
    <WaitRows layout={editor.layout} seconds={editor.days_wait}/>
    <dt>"Fetched"</dt>
    <dd>{words.bytes(day.fetched_bytes)}</dd>
    <dt>"Wasted"</dt>
    <dd>"{words.bytes(wasted)} ({words.percent(wasted, day.fetched_bytes)})"</dd>
  </dl>
}
