// The controls for a request of the curator's own. People count cells from 1 here.
import icons { Icon }
import unicode
import widgets/toasts
import ../editor
import ../measures
import ../rules/axes { Axis }
import ../rules/region { BadRegion, decimal_places, read_region }
import ../rules/roster { BadName, most_characters, most_requests }
import ./inputs { CountField, LengthSlider, Slider }

// Adds a request, and names or removes the one that is selected if it's hers.
pub view RequestBar() {
  fn remove() {
    editor.remove_request()
    Window.focus("add-request")
  }

  <div class="request-bar">
    if editor.reader is :own {
      <NameField key={editor.seat}/>
      <button class="ghost small" disabled={not editor.roster.can_remove()} on.click={remove()}>
        <Icon name={icons.trash_2}/>"Remove"
      </button>
    }
    <small class="end">
      if editor.roster.can_add() {
        "A new request starts as a copy of this box."
      } else {
        "You can keep up to {most_requests} requests."
      }
    </small>
    <button
      id="add-request"
      class="small"
      disabled={not editor.roster.can_add()}
      on.click={editor.add_request()}
    >
      <Icon name={icons.plus}/>"Add a request"
    </button>
  </div>
}

fn reason(problem: BadName) -> Text {
  match problem {
    :blank => "A name can't be blank"
    :too_long => "A name has at most {most_characters} characters"
    :several_lines => "A name has to be on one line"
    :taken => "Another reader has that name"
  }
}

view NameField() {
  live name = editor.roster.name(editor.seat)

  fn enter(typed: Str) {
    editor.rename_request(typed) catch problem {
      toasts.show("{reason(problem)}, so it's still “{@name}”.", kind: :warning)
    }
  }

  <label>"Name" <input autocomplete="off" value={@name} on.change={enter(value)}/></label>
}

pub view OwnRequest() {
  <div class="own-request">
    for axis in Axis.all { <SpanControls axis={axis}/> }
    <RegionField key={editor.seat}/>
  </div>
}

fn region_reason(problem: BadRegion) -> Text {
  match problem {
    :not_four_numbers => "A region is four numbers with commas between them"
    :not_a_number => "Each edge has to be a plain number, such as 5.25 or -170"
    :too_many_places => "A number has at most {decimal_places} decimal places"
    :bad_latitude => "North and south run from -90 to 90"
    :bad_longitude => "West and east run from -180 to 360"
    :upside_down => "North can't be less than south"
    :too_wide => "West and east can't be more than 360 apart"
  }
}

// Text that is refused stays in the field, to be corrected.
view RegionField() {
  var typed = ""
  var refused: Text? = none

  fn enter() {
    if not unicode.trim(@typed).is_empty() {
      region = read_region(@typed) catch problem {
        @refused = @typed
        toasts.show("{region_reason(problem)}, so the request is as it was.", kind: :warning)
        return
      }

      editor.cover_region(region)
    }

    @typed = ""
    @refused = none
  }

  <div class="region">
    <label for="region">"Region in degrees"</label>
    // Enter sends no change for text that was just refused, but she still needs the reason.
    <input
      id="region"
      aria-describedby="region-order"
      autocomplete="off"
      value={edit @typed}
      on.change={enter()}
      on.keydown.enter={if @refused == @typed { enter() }}
    />
    <small id="region-order">"north, west, south, east"</small>
  </div>
}

view SpanControls(axis: Axis) {
  (span, size) = (editor.request.at(axis), editor.archive.size.at(axis))

  <div class="span">
    <b>{axis.label}</b>
    <small>"Start"</small>
    <Slider
      aria-label="{axis.label} start slider"
      least={1}
      most={size}
      position={span.start + 1}
      on.slide={editor.move_request(axis, value - 1)}
    />
    <CountField
      name="{axis.label} start"
      count={span.start + 1}
      most={size}
      on.pick={editor.move_request(axis, value - 1)}
    />
    <small>"Length"</small>
    <LengthSlider
      name="{axis.label} length"
      length={span.length}
      stops={measures.stops(editor.archive, axis)}
      on.slide={editor.resize_request(axis, value)}
    />
    <CountField
      name="{axis.label} length"
      count={span.length}
      most={size}
      on.pick={editor.resize_request(axis, value)}
    />
  </div>
}
