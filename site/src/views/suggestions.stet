// The limits on files, and the shapes that keep to them.
import ../editor
import ../rules/brief { Rated }
import ../rules/connection { Connection }
import ../rules/suggest { fairest, suggest }
import ../words
import ./figures { ShapeRows }
import ./inputs { BytesField, CountField, Slider }
import ./tradeoff { Tradeoff }

// The search reads only the brief, so it doesn't run again while a chunk is being shaped.
pub live suggestions = suggest(editor.brief)

pub view Suggestions() {
  <section class="panel" id="suggestions">
    <hgroup>
      <h2>"Suggested shapes"</h2>
      <p>"Flat chunks suit maps and tall ones suit time series. Every dot keeps to your limits."</p>
    </hgroup>
    <LimitFields/>
    if fairest(@suggestions) is some(fair) {
      <Chooser fair={fair}/>
    } else {
      <NothingFits id="nothing-fits"/>
    }
  </section>
}

view LimitFields() {
  limits = editor.brief.limits

  <div class="limits">
    <label>
      "Most files"
      <CountField
        name="Most files"
        count={limits.files}
        most={Int.max_value()}
        on.pick={editor.limit_files(value)}
      />
    </label>
    <label>
      "Largest file allowed"
      <BytesField
        name="Largest file allowed"
        bytes={limits.file_bytes}
        on.pick={editor.limit_file_bytes(value)}
      />
    </label>
    <label>
      "Readers' connection"
      <select value={editor.brief.connection} on.change={editor.set_connection(value)}>
        for connection in Connection.all {
          <option value={connection.name}>{connection.describe()}</option>
        }
      </select>
    </label>
  </div>
}

view Chooser(fair: Int) {
  // The choice is counted from the fairest shape, so it keeps its meaning when the list changes.
  var lean = 0
  live chosen = (fair + @lean).clamp(0, @suggestions.size - 1)

  <div class="chooser">
    <Tradeoff
      suggestions={@suggestions}
      chosen={@chosen}
      in_use={editor.brief.rate(editor.layout)}
      on.choose={@lean = value - fair}
    />
    <div class="choice">
      <div>
        <div class="leanings">
          <button class="ghost small" on.click={@lean = -fair}>"Maps"</button>
          <button class="ghost small" on.click={@lean = 0}>"Fairest"</button>
          <button class="ghost small" on.click={@lean = @suggestions.size - 1 - fair}>
            "Time series"
          </button>
        </div>
        <Slider
          aria-label="Favor maps or time series"
          least={0}
          most={@suggestions.size - 1}
          position={@chosen}
          on.slide={@lean = value - fair}
        />
      </div>
      if @suggestions.size == 1 {
        <small class="muted">
          "The search has just one shape to offer. Looser limits may give a better one."
        </small>
      }
      <SuggestedShape rated={@suggestions[@chosen]}/>
    </div>
  </div>
}

view SuggestedShape(rated: Rated) {
  layout = rated.layout

  <dl id="suggested" class="figures">
    <ShapeRows layout={layout}/>
    <dt>"One day's map"</dt>
    <dd>"≈ {words.wait(rated.map_seconds)}"</dd>
    <dt>"One town's century"</dt>
    <dd>"≈ {words.wait(rated.town_seconds)}"</dd>
  </dl>
  <button class="primary" disabled={layout == editor.layout} on.click={editor.adopt(layout)}>
    if layout == editor.layout { "This shape is in use" } else { "Use this shape" }
  </button>
}

pub view NothingFits(...p) {
  room = editor.brief.limits.capacity()

  <p class="alert warning" ...>
    if editor.brief.limits.shortfall(editor.layout) is some(missing) {
      "No shape can fit. The limits hold {words.bytes(room)}, which is "
      "{words.bytes(missing)} less than the temperatures take. "
    } else {
      "No shape was found. The limits hold {words.bytes(room)}, which leaves little room for "
      "padding, indexes and files that aren't full. "
    }
    "Allow more or larger files, or store fewer bytes."
  </p>
}
