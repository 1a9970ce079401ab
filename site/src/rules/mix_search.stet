// Looks for the layout with the shortest day's wait. A chunk range is a bracket of lengths on each
// axis. The search takes the most hopeful range, and keeps to its better half until one chunk is
// left, which it tries in every shape of file. Its waits are floats, and offer.stet checks its
// answer.
import ./axes { Axis, PerAxis, Shape, per_axis, shape }
import ./bounds { Bounds }
import ./brackets { Bracket, Line }
import ./brief { Brief }
import ./candidates { Candidate }
import ./layout { checksum_bytes, index_entry_bytes }
import ./mix { Demand, who_come }
import ./span { Length }

// A try is about a tenth of a microsecond's work.
const most_tries = 1_500_000

// The search begins by looking for any gain, and by its last try only for one of this much.
const last_gain = 0.1

// The longest of strips has to be this much quicker than a square tile.
const strip_penalty = 0.1

pub fn mix_search(brief: Brief, all: [Demand]) -> Candidate? {
  mix = who_come(all)
  bounds = Bounds(brief)
  lines = PerAxis {
    time: Line(brief, bounds, mix, :time),
    height: Line(brief, bounds, mix, :height),
    latitude: Line(brief, bounds, mix, :latitude),
    longitude: Line(brief, bounds, mix, :longitude),
  }

  [time, height, latitude, longitude] =
    Axis.all.filter_map(axis => lines.borrow(axis).bracket(bounds)) else return none

  var search = Search {
    lines,
    times: mix.map(demand => F64(demand.times)),
    value_bytes: F64(brief.precision.bytes),
    files: bounds.files,
    file_bytes: bounds.file_bytes,
    delay: brief.connection.fetch_seconds(0.0),
    byte_seconds: brief.connection.transfer_seconds(1.0),
    least_share: least_share(brief, bounds, mix),
  }

  var waiting = Heap<ChunkRange>()
  waiting.push(search.range(PerAxis { time, height, latitude, longitude }), is_more_hopeful)
  while waiting.pop(is_more_hopeful) is some(first) and search.wants(first.hope) {
    var range = first
    while search.wants(range.hope) {
      axis = widest(range.sides) else {
        search.try_chunk(range)
        break
      }

      var short = copy range.sides, long = copy range.sides
      short.set(axis, range.sides.at(axis).halves[0])
      long.set(axis, range.sides.at(axis).halves[1])
      (one, other) = (search.range(short), search.range(long))
      (better, worse) = if is_more_hopeful(other, one) { (other, one) } else { (one, other) }
      if search.wants(worse.hope) { waiting.push(worse, is_more_hopeful) }
      range = better
    }
  }

  search.best
}

// A reader fetches the whole index of each file that it touches. If few shapes of file fit, this is
// the least share of all the indexes that a day's readers can fetch between them.
fn least_share(brief: Brief, bounds: Bounds, mix: [Demand]) -> F64 {
  fits = bounds.only_fits else return 0.0
  shares = fits.map(fit => mix.sum(demand => {
    var share = F64(demand.times)
    for axis in Axis.all {
      size = brief.archive.size.at(axis)
      (_, most_files) = fit.files_along(axis, size)
      asked_share = F64(demand.request.at(axis).length) / F64(size) / bounds.stretch
      share *= max(asked_share, 1.0 / F64(most_files))
    }

    share
  }))

  shares.min() else panic("there are brackets only if a shape fits")
}

// The products below name each axis, since calling `at` there slows the search by about a tenth.
type Sides = PerAxis<read Bracket>

// No layout in a range scores less than `hope`. A score is a day's wait times its tile's handicap.
data ChunkRange { sides: Sides, hope: F64 }

fn is_more_hopeful(one: ChunkRange, other: ChunkRange) -> Bool { one.hope < other.hope }

// The axis whose bracket spans the largest ratio, or none if there's just one chunk.
fn widest(sides: Sides) -> Axis? {
  var found: Axis? = none, most = 1.0
  for axis in Axis.all {
    side = sides.at(axis)
    ratio = side.longest / side.shortest
    if ratio > most { (found, most) = (axis, ratio) }
  }

  found
}

// A 2 × 1 tile has a quarter of the penalty. One that is as wide as the grid can't be any squarer.
fn handicap(sides: Sides) -> F64 {
  PerAxis { latitude, longitude, .. } = sides
  is_tall = latitude.shortest > longitude.longest
  (narrow, wide) = if is_tall { (longitude, latitude) } else { (latitude, longitude) }
  if narrow.count == 1.0 { return 1.0 }
  lack = max(1.0 - narrow.longest / wide.shortest, 0.0)
  1.0 + strip_penalty * lack * lack
}

type Search {
  lines: read PerAxis<Line>,
  times: List<F64>,
  value_bytes: F64,
  files: F64,
  file_bytes: F64,
  delay: F64,
  byte_seconds: F64,
  least_share: F64,
  tries: Int = 0,
  to_beat: F64 = F64.infinity(),
  best: Candidate? = none,
}

fn Search.wants(self, hope: F64) -> Bool {
  @tries < most_tries and hope * (1.0 + last_gain * F64(@tries) / F64(most_tries)) < @to_beat
}

fn Search.chunk_bytes(self, sides: Sides) -> F64 {
  PerAxis { time, height, latitude, longitude } = sides
  time.shortest * height.shortest * latitude.shortest * longitude.shortest * @value_bytes
}

// How many chunks a file with an index has room for.
fn Search.slots(self, sides: Sides) -> F64 {
  ((@file_bytes - F64(checksum_bytes)) / (@chunk_bytes(sides) + F64(index_entry_bytes))).floor()
}

fn chunk_count(sides: Sides) -> F64 {
  PerAxis { time, height, latitude, longitude } = sides
  time.count * height.count * latitude.count * longitude.count
}

fn Search.range(edit self, sides: Sides) -> ChunkRange {
  @tries += 6
  ChunkRange { sides, hope: @least_wait(sides, chunk_count(sides) > @files) * handicap(sides) }
}

// Chunks that are few enough are quickest with a file each. Any others share files with an index.
fn Search.least_wait(self, sides: Sides, has_index: Bool) -> F64 {
  PerAxis { time, height, latitude, longitude } = sides
  (count, slots) = (chunk_count(sides), @slots(sides))
  padded_cells =
    time.padded_cells * height.padded_cells * latitude.padded_cells * longitude.padded_cells
  stored = padded_cells * @value_bytes
    + if has_index { count * F64(index_entry_bytes) } else { 0.0 }
  if stored > @files * @file_bytes * (1.0 + 1e-12) or @chunk_bytes(sides) > @file_bytes {
    return F64.infinity()
  }

  var fetches = 0.0, bytes = 0.0, entries = 0.0
  for i, times in @times {
    chunks = time.chunks[i] * height.chunks[i] * latitude.chunks[i] * longitude.chunks[i]
    fetched =
      time.cells[i] * height.cells[i] * latitude.cells[i] * longitude.cells[i] * @value_bytes
    fetches += times * chunks
    bytes += times * fetched
    if not has_index { continue }
    fetches += times * max((chunks / slots).ceil(), fetched / @file_bytes)
    entries += times * max(chunks, count / @files)
  }

  if has_index {
    bytes += max(entries, count * @least_share) * F64(index_entry_bytes)
  }

  fetches * @delay + bytes * @byte_seconds
}

// A file whose first few axes have been chosen. `files` and `slots` are what the limits leave for
// the others, and `touched` is how many files each reader touches in a day along those few.
data Partial { per_file: PerAxis<F64>, files: F64, slots: F64, touched: List<F64> }

// Time has the most ways to be cut, so it's left to fill whatever room there is.
const filling_order: List<Axis> = [:height, :latitude, :longitude, :time]

fn Search.try_chunk(edit self, range: ChunkRange) {
  sides = range.sides
  alone = per_axis(_ => 1.0)
  if chunk_count(sides) <= @files { return @keep(sides, alone, range.hope) }
  whole = Partial { per_file: alone, files: @files, slots: @slots(sides), touched: @times }
  @try_files(sides, @least_wait(sides, false), whole, filling_order)
}

// Tries each even way to put the chunks along the first of `axes` into files, from the fewest up.
fn Search.try_files(edit self, sides: Sides, chunk_wait: F64, partial: Partial, axes: [Axis]) {
  (axis, later) = (axes[0], axes[1..])
  side = sides.at(axis)
  line = @lines.borrow(axis)
  var later_count = 1.0, later_chunks = List.filled(@times.size, 1.0)
  for other in later {
    later_count *= sides.at(other).count
    for i, chunks in sides.at(other).chunks { later_chunks[i] *= chunks }
  }

  @tries += 4
  first = line.file_counts.partition_point(files => files * partial.slots < side.count)
  for files in line.file_counts[first..] {
    if files > min(partial.files, side.count) or @tries >= most_tries { return }
    @tries += 1
    per_file = (side.count / files).ceil()
    (files_left, slots_left) = ((partial.files / files).floor(), (partial.slots / per_file).floor())
    if (side.count / per_file).ceil() < files or files_left * slots_left < later_count { continue }

    @tries += 6
    var next = Partial {
      per_file: partial.per_file,
      files: files_left,
      slots: slots_left,
      touched: List.filled_by(
        @times.size,
        i => partial.touched[i] * line.asked[i].blocks(per_file * side.shortest),
      ),
    }

    next.per_file.set(axis, per_file)
    hope = (chunk_wait + @index_wait(next, later_count, later_chunks)) * handicap(sides)
    if later.is_empty() {
      @keep(sides, next.per_file, hope)
    } else if @wants(hope) {
      @try_files(sides, chunk_wait, next, later)
    }
  }
}

// The least that a day's indexes can take, if the other axes have so many chunks between them, of
// which each reader fetches so many. It's exact once there are no other axes.
fn Search.index_wait(self, partial: Partial, later_count: F64, later_chunks: [F64]) -> F64 {
  PerAxis { time, height, latitude, longitude } = partial.per_file
  chunks_in_a_file = time * height * latitude * longitude
  fewest = (later_count / partial.files).ceil()
  var fetches = 0.0, bytes = 0.0
  for i, touched in partial.touched {
    entries = chunks_in_a_file * max(fewest, later_chunks[i])
    fetches += touched * (later_chunks[i] / partial.slots).ceil()
    bytes += touched * (entries * F64(index_entry_bytes) + F64(checksum_bytes))
  }

  fetches * @delay + bytes * @byte_seconds
}

fn Search.keep(edit self, sides: Sides, per_file: PerAxis<F64>, score: F64) {
  if score >= @to_beat { return }
  @to_beat = score
  @best = Candidate {
    chunk: whole_shape(per_axis(axis => sides.at(axis).shortest)),
    per_file: whole_shape(per_file),
  }
}

fn whole_shape(sides: PerAxis<F64>) -> Shape {
  shape(
    as_length(sides.time),
    as_length(sides.height),
    as_length(sides.latitude),
    as_length(sides.longitude),
  )
}

fn as_length(side: F64) -> Length { Length(side.to_int() else panic("a side is a whole number")) }
