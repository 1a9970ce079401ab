# Climate Data Chunk Shaper

An archive stores temperatures by time, height, latitude and longitude, in blocks called chunks. A
reader must fetch a whole chunk to get any of it, so a shape that suits a map is a poor one for a
time series. This page shows what each shape costs, and finds better ones.

1. Choose an archive, from 58 kB to 311 PB, or type its dimensions.
2. Set the chunk's shape, the chunks in a file and the precision.
3. Pick a reader, such as one day's map, or make requests of your own, in cells or in degrees. The
   cube lights the chunks that it fetches. Drag the cube, or use the arrow keys, to turn it.
4. Set limits on the count and size of files, and slide along the suggested shapes.
5. Say how many times a day each reader comes, and use the best shape for that mix.
6. Copy or download the specification, or a `zarr.json`. The page's address holds the whole plan.

It's written in Stet, whose pages are experimental, and it has no server. It has been tried only in
Chromium. These commands need Node 22.15 or later, and some tests need Chromium.

    stet run --watch    # serves the page
    stet test           # runs the tests
    stet prove          # proves the claims
    stet release        # writes the site to site/dist

In site/src, `rules/` has the counting and the search, `drawing/` the geometry, `views/` the panels,
and `editor.stet` the state.

## The rules, and what's proved

The proofs cover archives of up to 100 million cells on each axis. They're about the figures, and
none covers the page that shows them. So for every rule below, these are only tested: the controls,
reading what you type, writing out figures and messages, the drawings, the downloads' text, links
and Undo. Waits are estimates, and working them out is only tested too. What you type, and the plan
in a link, are checked as they're read.

**Chunk and byte counts are exact, including partial chunks.** Headlines are rounded, and the
specification has every digit. It's proved that:

- the counts can't overflow, and an axis has just enough chunks and files for its cells;
- the chunk and the chunks in a file are the ones that you chose, or else the most that fit;
- the total stored is the sum of every file's size, with its padding and its index;
- the bytes fetched are the sum of every chunk that holds a cell that was asked for, and the bytes
  wasted are those, less the cells that were asked for.

The proofs take the bytes in each precision as given, and tests check those. Tests also compare the
counts with a model that visits every cell of small archives.

**A request that crosses the seam never counts a chunk twice.** That's proved for chunks and for
files, even if the request comes round into the chunk where it began.

**Each reader asks for what its name says.** It's proved that:

- a time step is as long as its label says;
- the map is the whole surface for one day;
- the town is Nairobi's cell for the last 100 years, or as long as the record runs;
- the balloon has every level of Lindenberg's cell;
- the Pacific crosses the seam, and only longitude wraps.

The map's day, the two places' coordinates, the Pacific's edges and the other readers' dates are
only tested.

**A request of your own is counted as you gave it, as far as the archive goes.** It's proved that:

- one that fits the archive is counted just as it is;
- on time, height and latitude it keeps its start and stops at the archive's end, and if the start
  itself is past the end, it takes the last cell alone;
- changing one of its fields keeps what you gave for the others.

**A change of grid names just the requests that it alters.** It's proved that a request with a box
of its own counts as altered on an axis just when it then starts or ends at another hour, level or
angle, unless it goes the whole way round both times, and that no other reader does. Asking that of
each request, on the axis that you changed, and showing the warning are only tested.

**A region in degrees gives exactly the cells that it overlaps, and changes nothing else.** That's
proved for any number of rows and columns, and so is that four angles are refused just when they
break the rules in "A region in degrees". The cells are taken to be equal steps from the North Pole
and from 180°. If your archive starts elsewhere, such as at 0°, its cells and counts can differ.

**The cube and the bars light just the chunks that are counted.** It's proved that the right cells
are chosen, each once, and that a bar's close-up leaves none out. Placing them on the screen is only
tested. A sliver is thickened, so it can overlap what's beside it.

**A suggested shape keeps to the limits on file count and size, even once Zarr pads it.** Each shape
that the search proposes is checked on every call. It's proved that the check is right, and that
nothing is suggested without passing it. It's also proved that a suggestion keeps the archive's size
and precision, that putting it to use doesn't alter it, and that this search never crashes.

**If a shape fits, one is suggested.** That's proved only when one of the usual shapes that the
search starts from fits. Otherwise it tries every way to cut the archive into files of one chunk,
and it's only tested that this misses nothing. On a grid larger than the 1 km sample's, it may give
up first.

**"No shape can fit" means that none exists.** The page says so when the temperatures alone take
more than the limits hold. It's proved that no choice of chunks, files or edges then keeps to the
limits. "No shape was found" makes no such promise.

**The fairest shape is nearly the quickest, even when the limits are full.** This is only tested. In
the tests, its slower reader waits at most a quarter longer than with other layouts of square tiles.
A wider trial found up to 29%: see "How near the suggestions come".

**A day's figures are exact, at any size.** It's proved that the day's chunks, files and bytes are
the sum of each reader's, times its count.

**The offer for your mix keeps to the limits, and no suggested shape beats it.** The suggested
shapes are the dots on the chart. The search's answer is checked on every call. If the search
finishes, it's proved that:

- the offer stores the whole archive within both limits, also once Zarr pads it;
- by the page's estimate, it's no slower than any dot, or than your layout if that keeps to them;
- "already the best found" is said only of a layout that keeps to the limits and that no dot beats,
  and is always said once the offer is in use;
- if there's any dot, you get an offer or that message.

It's only tested that this search finishes without crashing, that it finds a quick shape, and that
the panel never shows the answer to an earlier mix.

**There are one to six requests of your own, and no two readers share a name.** That's proved of
every change, and checked when a link is read. It's also proved that adding, removing or renaming a
request, or setting a count, leaves the other readers as they were. Which "Request N" is chosen, and
which reader is then selected, are only tested.

**Packed data holds every temperature from 170 K to 340 K, and a gap isn't read as one.** It's
proved that each such temperature, taken in thousandths, is held to within half a step, and never as
the fill value that marks a gap. `zarr.json` gives that value as both `fill_value` and `_FillValue`,
and `layout.txt` gives the range. Floats mark a gap with NaN. That a reader then sees a gap is only
tested, with a model of one that goes by the CF attributes.

**`zarr.json` agrees with the specification.** This is only tested: a model of Zarr works out the
files and their sizes from `zarr.json` alone, and has to match. The file hasn't been tried with a
Zarr library.

**The downloads show what Zarr would write.** Zarr can't store a chunk short. So if yours are stored
short and any is partial, `layout.txt` adds "Largest in Zarr", with its own verdict, and "Total in
Zarr". The `zarr.json` tab warns of the padding, and says if it takes a file over the limit. It's
proved that where those rows are left out, padding changes neither figure. The rows themselves are
only tested, against the model of Zarr.

**"Fetches in Zarr" is what "Fetches" would be with Padded.** That's proved of the figure, for one
reader or a day, and so is that there's none just when the two are equal. Putting it in the right
section is only tested, against the `layout.txt` for Padded, and so is "Day's wait in Zarr".

**Scrolling never changes the plan, and typing doesn't cost you a click.** These are only tested, in
Chromium with an emulated touch screen, and not on a real phone. See "Fingers and clicks".

## Your requests, and your mix

- You can keep up to six requests of your own, and at least one. "Add a request" copies the selected
  reader's box as it's shown, names it "Request N" with the lowest free N from 2, and selects it.
- A start may be any cell, and a length anything up to the axis's size. The fields show what's
  counted, which is less than you gave while a request runs past the end. The link keeps what you
  gave. Longitude carries on round the seam, for at most one turn.
- A name is trimmed, has 1 to 40 characters on one line, and isn't another reader's. A character is
  a Unicode code point, and names are compared exactly, so capitals tell two apart.
- Every reader has "Times a day", from 0 to 1,000,000, and at first 1. A day's chunks, files and
  bytes are exactly the sum of each reader's, times its count. Nothing is cached or shared between
  requests. If every count is 0, `layout.txt` has no "A day's mix", and no shape is offered.
- "Best for your mix" offers the shape with the shortest day's wait that the search finds. It keeps
  to both limits, also once Zarr pads it. It's never slower than a dot, or than a layout in use that
  keeps to those limits. If that layout is as quick, the panel says that it's the best found.
- The search runs in a worker, a tenth of a second after the last change, and the panel says
  "Searching…" until it's done. While a slider is held, the readers' table and `layout.txt` catch up
  about eight times a second, which keeps it smooth with ten readers.
- Requests, names and counts are kept in the link, and each change is one step of Undo. A link from
  before there was a mix opens with its one request, and every count at 1. A link that breaks these
  rules is damaged. Choosing a sample resets the requests and counts.

## A region in degrees

- Each request of your own has "Region in degrees", which takes north, west, south and east, with
  commas between them, as in `5, -170, -5, -120`. Press Enter, or leave the field, to use it.
- A number is digits, with an optional `-` and up to six decimal places. A point needs a digit on
  each side, so `.5` and `5.` are refused, as `+5` is.
- Latitudes run from -90 to 90, and north can't be less than south. Longitudes run from -180 to 360,
  so 190 and -170 are the same meridian.
- The region runs east from its west edge, over the seam if need be. Edges exactly 360 apart, in
  either order, mean the whole way round from the west edge. Edges further apart are refused.
- The request takes the cells that the region overlaps, each once, and not those that it only
  touches. If opposite edges are at the same place, it takes the row or column that holds them. On a
  boundary that's the one to the south or east, and at the South Pole it's the last row.
- A region sets that request's latitude and longitude and nothing else, in one step of Undo, and the
  field empties. The degrees aren't kept, so on a new grid the request keeps its cell numbers.
- A field that's empty, or has only spaces, does nothing. Anything else that isn't a region is
  refused with the reason, and stays in the field to be corrected.

## A change of grid

- The page can't know whether you meant cells or degrees, so a request of your own keeps its cell
  numbers when you change a dimension or the time step. It doesn't follow its degrees or its days:
  after a change of grid, enter its region again.
- If the change alters the times, levels or degrees that such a request covers, by however little, a
  warning names each one and says what it now covers. That includes being shortened or growing back.
  A request that goes the whole way round, before and after, covers the same longitudes.
- The first request follows the grid until you edit its box, and until then isn't named. Undo, Redo,
  choosing a sample and opening a link don't warn.

## What readers pay in Zarr

- Zarr pads a chunk that you chose to store short. Where that changes what a reader fetches, its
  section of `layout.txt` has "Fetches in Zarr", even if its count is 0. So has "A day's mix", where
  it changes the day's total.
- The day's figures and the offer each add "Day's wait in Zarr", where padding changes the bytes
  that a day fetches with that layout.
- The search and every other figure go by the edges that you chose. So an offer for "Stored short"
  can be much slower in Zarr. To get the best shape for Zarr, choose Padded.

## Fingers and clicks

- A swipe that scrolls the page changes nothing, whichever slider it began on. So a finger on a
  slider changes the plan only once it has tapped, or has gone over 16 pixels along the slider and
  less far up or down. A drag that a call interrupts keeps its change.
- A click or a tap on a button first enters what you've typed, and counts even if that moves the
  button or covers it. It doesn't if the value takes the button away or disables it, or if you
  slide off before you let go.

## How near the suggestions come

The search starts from some usual candidates. It then tries the even cuts of each axis, in every
shape of file that fits, for the fairest wait and, more briefly, for ten leanings to either reader.

It was measured once against an exhaustive search of padded layouts whose tiles are at most twice as
long as wide, on 4,436 drawn limits that some shape fits. They covered the samples and other
archives, in every precision and connection, and over half allowed the fewest files possible or one
more. The fairest shape's slower reader waited this much longer than on the best such layout:

| Cases                           | At most    |
|---------------------------------|------------|
| Half                            | no longer  |
| 90%                             | 2% longer  |
| 99%                             | 8% longer  |
| All with files of under 100 TB  | 18% longer |
| All                             | 29% longer |

The slowest of those searches took about a quarter of a second, on the 1 km sample.

Where it stops:

- It doesn't look for a gain of under 3%, and it ends after a set number of tries. The 1 km sample
  can use them all, and that costs most with files of hundreds of terabytes.
- It prefers square tiles, since strips hurt anyone who reads a region. A tile three times as long
  as wide has to be 9% quicker, one four times 18%, and one sixteen times twice as quick. So a strip
  is suggested where little else fits, and a quicker strip can be passed over.
- It prefers chunks of whole days, or of even parts of one. Any other has to be 10% quicker.
- On a grid larger than the 1 km sample's, it takes only the 400 lengths on each axis that pad the
  least. That wasn't measured, and the very largest take most of a second.

## How near the offer comes

The search for a mix takes every chunk length at which an axis or a request starts to need fewer
chunks. It rules out whole ranges of them by the least that they could cost, and tries the chunks
that are left in every even shape of file. On the ticket's cases 4 to 6 the offer waits 63.7 s,
502 s and 26,396 s, where the layouts found by hand wait 63.7 s, 502 s and 27,545 s.

It was measured once on 4,063 drawn mixes that some shape fits, which weren't used in tuning it.
They had 1 to 10 readers, on the four samples, in every precision, connection and kind of edge, and
many allowed the fewest files possible or one more. The yardstick was a separate search that goes on
until it's within 1% of the best, though in 32 cases it ran out of time first. The day's wait was
this much longer than on the yardstick's layout:

| Cases | With any tile | With tiles at most twice as long as wide |
|-------|---------------|------------------------------------------|
| Half  | no longer     | no longer                                |
| 90%   | 3% longer     | 1% longer                                |
| 99%   | 7% longer     | 3% longer                                |
| All   | 14% longer    | 7% longer                                |

The twenty slowest were tried in Chromium with ten readers. The offer came at most 0.55 s after a
count or a limit was changed, and at most 1.1 s after a link was opened, loading included.

Where it stops:

- It ends after a set number of tries. It begins by looking for any gain, and by the end only for
  one of 10%. The three cases that were over 10% were on the 1 km sample, in files of terabytes.
- It prefers square tiles. One twice as long as wide has to be 2.5% quicker, one four times 6%, and
  the longest strip 10%. So a strip is offered where it's much quicker, as for reading a transect.
  The preference never counts against a dot or the layout in use.
- It fits the boxes just where they are, so a chunk may be an odd length that keeps one of them from
  straddling two. The same box on other days may take more chunks. Add those as requests too.
- With more than 8,000 lengths to try on an axis, it takes an even spread of them.

## What it assumes

The brief leaves these open.

- The size limit is on each file. The count is of data files only, and leaves out `zarr.json`.
- Choosing a sample resets the other choices without asking, since Undo brings them back.
- Nothing is compressed, and a kilobyte is 1,000 bytes.
- A file holds a box of chunks, as a Zarr shard does. If it has room for more than one, it has an
  index of 16 bytes for each, and 4 more.
- A partial chunk is padded to full size, as in Zarr, unless you choose to store it short.
- Fetched and wasted bytes are those of chunks. The wait also counts each file's index, and supposes
  that one thing is fetched at a time, so use it only to compare shapes.
- The grid covers the globe, with its seam at 180°. Only longitude wraps.
- The dots weigh the map and the town, and not the other readers or the counts.
- A chunk, a file or a request that no longer fits is shortened, and grows back when there's room.
- The cube's temperatures and coastlines are sketches. A sliver is drawn thick enough to see. With
  over 40 chunks along an axis a block stands for several, as the caption says.

## Stet's parts

The page uses the starter's look, data_table, code_view, gestures, undo, icons, tabs, toasts,
tooltips and shortcuts. It leaves out range_slider for your own requests, since its thumbs can't
cross, as a range over the seam would need.
