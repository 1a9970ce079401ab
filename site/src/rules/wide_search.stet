// Looks among all the even cuts of the archive for layouts that beat the usual candidates. It takes
// the most hopeful tiles first, and tries each in every shape of file, with every period that might
// win. Its waits are estimates for padded chunks, and suggest.stet checks and rates each answer.
must not panic

import ./axes { shape }
import ./brief { Brief, Rated }
import ./candidates { Candidate }
import ./choices { Choices, Grouping, Period, Side, most_sides }
import ./even_cuts { evened }
import ./layout { checksum_bytes, index_entry_bytes }
import ./room { FloatRoom }

// Each search aims for a town's wait that is this many times a map's.
const fair_lean = 1.0
const leans = [0.0001, 0.005, 0.04, 0.16, 0.5, fair_lean, 2.0, 6.0, 25.0, 200.0, 10_000.0]

// A sweep takes only so many lengths for a tile's side, and only so many tries, so that the page
// never hangs. A try is about a tenth of a microsecond's work.
data Effort { lengths: Size, tries: Size }

const quick = Effort { lengths: 60, tries: 50_000 }
const thorough = Effort { lengths: most_sides, tries: 1_500_000 }

// A chunk is only tried if it could beat the best so far by this factor.
const least_gain = 1.03

// With this many periods in a file, a town fetches few indexes, and a map's are still small.
const ample_periods = 256.0

// Returns the best that it finds for each lean, unless one that's `known` is about as good.
pub fn wide_search(brief: Brief, known: [Rated]) -> List<Candidate> {
  choices = Choices(brief)
  leans.filter_map(lean => {
    var search = Search { choices, lean }
    for rated in known {
      search.to_beat = min(search.to_beat, search.score(rated.map_seconds, rated.town_seconds))
    }

    search.sweep(quick)
    if lean == fair_lean { search.sweep(thorough) }
    search.best
  })
}

type Search {
  choices: read Choices,
  lean: F64,
  tries_left: Size = 0,
  to_beat: F64 = F64.infinity(),
  best: Candidate? = none,
}

// A chunk but for its period. `hope` is about the best score that any period could give it.
data Tile {
  height: read Side,
  latitude: read Side,
  longitude: read Side,
  in_map: F64,
  step_bytes: F64,
  handicap: F64,
  hope: F64 = 0.0,
}

// A file but for its length in time, with the room that is left for that.
data Slab {
  height: read Grouping,
  latitude: read Grouping,
  longitude: read Grouping,
  room: FloatRoom,
}

// A lower score is better. It's then multiplied by the chunk's two handicaps.
fn Search.score(self, map_seconds: F64, town_seconds: F64) -> F64 {
  max(map_seconds * @lean, town_seconds)
}

// A strip hurts anyone who reads a region, by about as much as its edge is longer than that of a
// 2 × 1 tile of the same area. A tile that is as wide as the grid can't be any squarer.
fn strip_handicap(latitude: Side, longitude: Side) -> F64 {
  narrow = if latitude.length < longitude.length { latitude } else { longitude }
  ratio = F64(max(latitude.length, longitude.length)) / F64(narrow.length)
  if ratio <= 2.0 or narrow.count == 1 { return 1.0 }
  (ratio + 1.0) / 3.0 * (2.0 / ratio).sqrt()
}

// A period that ends partway through a day makes that day's map fetch twice as much.
fn day_handicap(period: Period) -> F64 {
  if period.splits_days { 1.1 } else { 1.0 }
}

// What a chunk of `steps` would score in the best of files, if the readers fetch that many periods.
// Each reads at least one index, and the fewer the files, the larger that is.
fn Search.hope(self, tile: Tile, steps: F64, in_map: F64, in_town: F64) -> F64 {
  connection = @choices.brief.connection
  chunks = F64(@choices.brief.archive.size.time) / steps * F64(tile.height.count) * tile.in_map
  index = connection.transfer_seconds(chunks / @choices.files * F64(index_entry_bytes))
  chunk = connection.fetch_seconds(steps * tile.step_bytes)
  @score(tile.in_map * in_map * chunk + index, in_town * chunk + index) * tile.handicap
}

fn Search.wants(self, hope: F64) -> Bool { hope * least_gain < @to_beat }

fn Search.spend(edit self, tries: Size) { @tries_left = max(@tries_left - tries, 0) }

fn Search.sweep(edit self, effort: Effort) {
  @tries_left = effort.tries
  for height in @choices.heights {
    // Maps and towns both want one level, so if no tile has a hope, none has with more levels.
    tiles = @hopeful_tiles(height, effort.lengths)
    if tiles.is_empty() { return }
    for tile in tiles {
      if @tries_left == 0 { return }
      if @wants(tile.hope) { @try_tile(tile) }
    }
  }
}

// Returns the most hopeful first.
fn Search.hopeful_tiles(edit self, height: Side, lengths: Size) -> List<Tile> {
  (day, century) = (@choices.map_time.length(), @choices.town_time.length())
  column_bytes = F64(height.length) * F64(@choices.brief.precision.bytes)
  var tiles = List<Tile>()
  for latitude in @choices.latitudes[..min(lengths, @choices.latitudes.size)] {
    for longitude in @choices.longitudes[..min(lengths, @choices.longitudes.size)] {
      @spend(1)
      var tile = Tile {
        height,
        latitude,
        longitude,
        in_map: F64(latitude.count) * F64(longitude.count),
        step_bytes: column_bytes * F64(latitude.length) * F64(longitude.length),
        handicap: strip_handicap(latitude, longitude),
      }

      // The best period gives the readers chunks in proportion to the lean, if a file can hold it.
      balanced = max(min(century / (tile.in_map * @lean), century), day)
      steps = min(balanced, @choices.file_bytes / tile.step_bytes)
      tile.hope = @hope(tile, steps, max(day / steps, 1.0), century / steps)
      if steps < 1.0 or not @wants(tile.hope) { continue }
      @spend(10)
      tiles.push(tile)
    }
  }

  tiles.sorted_by(tile => tile.hope)
}

// Returns each with its hope, from the shortest up.
fn Search.hopeful_periods(edit self, tile: Tile) -> List<(Period, F64)> {
  // Those before `first` are too short for towns, and the loop ends at one too long for maps.
  century = @choices.town_time.length()
  first = @choices.periods.partition_point(period => {
    not @wants(@hope(tile, F64(period.length), 0.0, century / F64(period.length)))
  })

  @spend(20)
  var found = List<(Period, F64)>()
  for period in @choices.periods[first..] {
    @spend(1)
    steps = F64(period.length)
    if steps * tile.step_bytes > @choices.file_bytes { break }
    if not @wants(@hope(tile, steps, 1.0, 0.0)) { break }
    hope = @hope(tile, steps, period.in_map, period.in_town) * day_handicap(period)
    if @wants(hope) { found.push((period, hope)) }
  }

  found
}

fn Search.try_tile(edit self, tile: Tile) {
  var periods = @hopeful_periods(tile)
  shortest = F64((periods.first() else return).0.length)
  size = @choices.brief.archive.size
  cells_in_a_file = @choices.file_bytes / F64(@choices.brief.precision.bytes)
  whole = FloatRoom { files: @choices.files, cells_in_a_file }
  for height in tile.height.groupings {
    for_level = whole.after_cutting(height.files, height.cells)
    for latitude in tile.latitude.groupings {
      @spend(1)
      if @tries_left == 0 { return }
      for_row = for_level.after_cutting(latitude.files, latitude.cells)
      if for_row.cells_in_a_file < shortest * F64(tile.longitude.length) { break }
      if not for_row.holds(F64(size.time) * F64(size.longitude)) { continue }
      for longitude in tile.longitude.groupings {
        @spend(1)
        room = for_row.after_cutting(longitude.files, longitude.cells)
        if room.cells_in_a_file < shortest { break }
        if not room.holds(F64(size.time)) { continue }
        @try_slab(tile, Slab { height, latitude, longitude, room }, edit periods)
        if periods.is_empty() or @tries_left == 0 { return }
      }
    }
  }
}

// Tries each period, and drops those that then have no hope.
fn Search.try_slab(edit self, tile: Tile, slab: Slab, edit periods: List<(Period, F64)>) {
  before = @to_beat
  for (period, _) in periods {
    if F64(period.length) > slab.room.cells_in_a_file { break }
    @try_period(tile, slab, period)
  }

  if @to_beat < before { periods.retain(((_, hope)) => @wants(hope)) }
}

// Puts enough periods in each file to keep to the limits, and keeps that layout if it's the best.
fn Search.try_period(edit self, tile: Tile, slab: Slab, period: Period) {
  Slab { height, latitude, longitude, room } = slab
  chunk_bytes = F64(period.length) * tile.step_bytes
  across = F64(height.per_file) * F64(latitude.per_file) * F64(longitude.per_file)
  fewest = (F64(period.count) / room.files).ceil()
  slots = (@choices.file_bytes - F64(checksum_bytes)) / (chunk_bytes + F64(index_entry_bytes))

  // A chunk that has a file to itself needs no index.
  is_alone = across * fewest == 1.0
  most = if is_alone { 1.0 } else { (slots / across).floor() }
  @spend(1)
  if most < fewest { return }

  @spend(5)
  wanted = min(most, max(fewest, ample_periods))
  per_file = evened(wanted.to_int_clamped(1, period.count), period.count)
  connection = @choices.brief.connection
  index_bytes = F64(per_file) * across * F64(index_entry_bytes) + F64(checksum_bytes)
  index = if is_alone { 0.0 } else { connection.fetch_seconds(index_bytes) }
  chunk = connection.fetch_seconds(chunk_bytes)
  file_steps = F64(per_file) * F64(period.length)
  map_files = @choices.map_time.blocks(file_steps) * latitude.files * longitude.files
  map = tile.in_map * period.in_map * chunk + map_files * index
  town = period.in_town * chunk + @choices.town_time.blocks(file_steps) * index
  score = @score(map, town) * tile.handicap * day_handicap(period)
  if score >= @to_beat { return }

  @to_beat = score
  @best = Candidate {
    chunk: shape(period.length, tile.height.length, tile.latitude.length, tile.longitude.length),
    per_file: shape(per_file, height.per_file, latitude.per_file, longitude.per_file),
  }
}
