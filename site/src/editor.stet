// The plan that is being worked on, and every way to change it.
import extra/undo
import ./link
import ./rules/archive { Cadence, Sample }
import ./rules/axes { Axis }
import ./rules/connection { Connection }
import ./rules/cut { Edges }
import ./rules/layout { Layout, Precision }
import ./rules/limits { Limit }
import ./rules/mix { Times, days_seconds, who_come }
import ./rules/plan { Plan }
import ./rules/region { Region }
import ./rules/roster { Seat, reader_in }
import ./rules/span { Length, Position }

pub var current = first_plan()

// The plan as the last finished change left it. `current` runs ahead while a slider is held.
var settled = first_plan()
var history = undo.History<Plan>.new()

// The plan for the readers' table and layout.txt. They're too long to redraw at every move of a
// slider, so while one is held they catch up several times a second.
pub var paced = first_plan()

task keep_pace {
  run while @paced != @current

  await sleep(120ms)
  @paced = @current
}

// These two only choose what the cube shows, so they aren't part of the plan.
pub var seat: Seat = 0
pub var upright = Axis.time

pub live brief = @current.brief
pub live archive = @brief.archive
pub live layout = @current.layout()
pub live roster = @current.roster
pub live reader = reader_in(@seat)
pub live request = @current.request(@seat)
pub live mix = @current.mix()
pub live coming = who_come(@mix)
pub live days_wait = days_seconds(@layout, @brief.connection, @coming)
pub live can_undo = @history.can_undo()
pub live can_redo = @history.can_redo()

fn first_plan() -> Plan { link.read_plan() else Plan.starting_from(:century) }

// Makes all that has changed since the last call into one step for Undo.
pub fn settle() {
  @paced = @current
  if @current == @settled { return }
  @history.record(@settled)
  keep_current()
}

fn keep_current() {
  @settled = @current
  @paced = @current
  link.write_plan(@current)
}

pub fn step_back() {
  settle()
  var plan = @current
  if not @history.undo(edit plan) { return }
  switch_to(plan)
  keep_current()
}

pub fn step_forward() {
  settle()
  var plan = @current
  if not @history.redo(edit plan) { return }
  switch_to(plan)
  keep_current()
}

// The same reader stays selected. If its name has gone, the one that is nearest its seat is.
fn switch_to(take plan: Plan) {
  @seat = plan.roster.seat_of(@roster.name(@seat)) else min(@seat, plan.roster.size() - 1)
  @current = plan
}

pub fn watch(chosen: Seat) {
  @seat = chosen
  @upright = if @reader is :balloon { :height } else { :time }
}

pub fn stand_on(axis: Axis) { @upright = axis }

pub fn load(sample: Sample) { switch_to(Plan.starting_from(sample)) }

pub fn set_size(axis: Axis, size: Length) { @current.brief.archive.size.set(axis, size) }

pub fn set_cadence(cadence: Cadence) { @current.brief.archive.cadence = cadence }

pub fn set_chunk(axis: Axis, length: Length) { @current.chunk.set(axis, length) }

pub fn set_per_file(axis: Axis, count: Length) { @current.per_file.set(axis, count) }

pub fn set_precision(precision: Precision) { @current.brief.precision = precision }

pub fn set_edges(edges: Edges) { @current.brief.edges = edges }

pub fn move_request(axis: Axis, start: Position) { @current.move_request(@seat, axis, start) }

pub fn resize_request(axis: Axis, length: Length) { @current.resize_request(@seat, axis, length) }

pub fn cover_region(region: Region) { @current.cover_region(@seat, region) }

pub fn add_request() {
  box = @request
  @current.roster.add(box)
  @seat = @roster.size() - 1
  settle()
}

pub fn remove_request() {
  var plan = @current
  plan.roster.remove(@seat)
  switch_to(plan)
  settle()
}

pub fn rename_request(typed: Str) { @current.roster.rename(@seat, typed) }

pub fn set_times(seat: Seat, times: Times) { @current.roster.set_times(seat, times) }

pub fn limit_files(count: Limit) { @current.brief.limits.files = count }

pub fn limit_file_bytes(bytes: Limit) { @current.brief.limits.file_bytes = bytes }

pub fn set_connection(connection: Connection) { @current.brief.connection = connection }

pub fn adopt(suggested: Layout) {
  @current.adopt(suggested)
  settle()
}
