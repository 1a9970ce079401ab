// The plan that is being worked on, and every way to change it.
//
// A change isn't a step for Undo, or in the address, until `settle` is called. A change that comes
// from a field or a slider leaves that to `Page`, which settles once the field's event has bubbled
// up to it or the slider is let go. That's what makes a whole drag one step. A button's click sends
// no such event, so a change that comes from a button calls `settle` itself.
import extra/undo
import widgets/toasts
import ./link
import ./measures
import ./rules/archive { Archive, Cadence, Sample }
import ./rules/axes { Axis }
import ./rules/connection { Connection }
import ./rules/cut { Edges }
import ./rules/layout { Layout, Precision }
import ./rules/limits { Limit }
import ./rules/mix { Times, days_seconds, who_come }
import ./rules/plan { Plan }
import ./rules/region { Region }
import ./rules/regrid { altered_seats }
import ./rules/roster { Seat, reader_in }
import ./rules/span { Length, Position }
import ./words

pub var current = first_plan()

// The plan as the last finished change left it. `current` runs ahead while a slider is held.
var settled = first_plan()
var history = undo.History<Plan>.new()

// The plan for the readers' table and layout.txt. They're too long to redraw at every move of a
// slider, so while one is held they catch up several times a second.
pub var paced = first_plan()

task keep_pace {
  run while @paced != @current

  await sleep(120ms)
  @paced = @current
}

// These two only choose what the cube shows, so they aren't part of the plan.
pub var seat: Seat = 0
pub var upright = Axis.time

pub live brief = @current.brief
pub live archive = @brief.archive
pub live layout = @current.layout()
pub live roster = @current.roster
pub live reader = reader_in(@seat)
pub live request = @current.request(@seat)
pub live mix = @current.mix()
pub live coming = who_come(@mix)
pub live days_wait = days_seconds(@layout, @brief.connection, @coming)
pub live can_undo = @history.can_undo()
pub live can_redo = @history.can_redo()

fn first_plan() -> Plan { link.read_plan() else Plan.starting_from(:century) }

// Makes all that has changed since the last call into one step for Undo.
pub fn settle() {
  @paced = @current
  if @current == @settled { return }
  @history.record(@settled)
  keep_current()
}

fn keep_current() {
  @settled = @current
  @paced = @current
  link.write_plan(@current)
}

pub fn step_back() {
  settle()
  var plan = @current
  if not @history.undo(edit plan) { return }
  switch_to(plan)
  keep_current()
}

pub fn step_forward() {
  settle()
  var plan = @current
  if not @history.redo(edit plan) { return }
  switch_to(plan)
  keep_current()
}

// The same reader stays selected. If its name has gone, the one that is nearest its seat is.
fn switch_to(take plan: Plan) {
  @seat = plan.roster.seat_of(@roster.name(@seat)) else min(@seat, plan.roster.size() - 1)
  @current = plan
}

pub fn watch(chosen: Seat) {
  @seat = chosen
  @upright = if @reader is :balloon { :height } else { :time }
}

pub fn stand_on(axis: Axis) { @upright = axis }

// These come from fields and sliders, and so don't settle.

pub fn load(sample: Sample) { switch_to(Plan.starting_from(sample)) }

pub fn set_size(axis: Axis, size: Length) {
  var grid = @archive
  grid.size.set(axis, size)
  regrid(axis, grid)
}

pub fn set_cadence(cadence: Cadence) { regrid(:time, Archive { ..@archive, cadence }) }

// Changes the grid along one axis, and warns of each request of hers that then covers something
// else.
fn regrid(axis: Axis, take grid: Archive) {
  before = replace(edit @current.brief.archive, grid)
  alterations = altered_seats(@current, axis, before).map(seat => {
    place = measures.place(@archive, axis, @current.request(seat).at(axis))
    "“{@roster.name(seat)}” now covers {place}."
  })

  if alterations.is_empty() { return }
  toasts.show(
    "That changed {words.counted(alterations.size, "request")} of yours. {alterations.join(" ")}",
    kind: :warning,
    duration: 10s,
  )
}

pub fn set_chunk(axis: Axis, length: Length) { @current.chunk.set(axis, length) }

pub fn set_per_file(axis: Axis, count: Length) { @current.per_file.set(axis, count) }

pub fn set_precision(precision: Precision) { @current.brief.precision = precision }

pub fn set_edges(edges: Edges) { @current.brief.edges = edges }

pub fn move_request(axis: Axis, start: Position) { @current.move_request(@seat, axis, start) }

pub fn resize_request(axis: Axis, length: Length) { @current.resize_request(@seat, axis, length) }

pub fn cover_region(region: Region) { @current.cover_region(@seat, region) }

pub fn rename_request(typed: Str) { @current.roster.rename(@seat, typed) }

pub fn set_times(seat: Seat, times: Times) { @current.roster.set_times(seat, times) }

pub fn limit_files(count: Limit) { @current.brief.limits.files = count }

pub fn limit_file_bytes(bytes: Limit) { @current.brief.limits.file_bytes = bytes }

pub fn set_connection(connection: Connection) { @current.brief.connection = connection }

// The rest come from buttons, and so settle.

pub fn add_request() {
  box = @request
  @current.roster.add(box)
  @seat = @roster.size() - 1
  settle()
}

pub fn remove_request() {
  var plan = @current
  plan.roster.remove(@seat)
  switch_to(plan)
  settle()
}

pub fn adopt(suggested: Layout) {
  @current.adopt(suggested)
  settle()
}
