# Climate Data Chunk Shaper

An archive stores temperatures by time, height, latitude and longitude, in blocks called chunks. A
reader must fetch a whole chunk to get any of it, so a shape that suits a map is a poor one for a
time series. This page shows what each shape costs, and finds better ones.

1. Choose an archive, from 58 kB to 311 PB, or type its dimensions.
2. Set the chunk's shape, the chunks in a file and the precision.
3. Pick a reader, such as one day's map, or make a request of your own. The cube lights the chunks
   that it fetches. Drag the cube, or use the arrow keys, to turn it.
4. Set limits on the count and size of files, and slide along the suggested shapes.
5. Copy or download the specification, or a `zarr.json`. The page's address holds the whole plan.

It's written in Stet, whose pages are experimental, and it has no server. It has been tried only in
Chromium. These commands need Node 22.15 or later, and some tests need Chromium.

    stet run --watch    # serves the page
    stet test           # runs the tests
    stet prove          # proves the claims
    stet release        # writes the site to site/dist

In site/src, `rules/` has the counting and the search, `drawing/` the geometry, `views/` the panels,
and `editor.stet` the state.

## The rules, and what's proved

**Chunk and byte counts are exact, including partial chunks.** They're 128-bit integers, and it's
proved that they can't overflow with up to 100 million cells on each axis. It's proved that an axis
has just enough chunks and files for its cells. The bytes of chunks that are stored, and of those
that are fetched, are proved to be what you get by adding up each axis chunk by chunk and
multiplying the four. The size of a file's index, and adding that to the total, are only tested.
Tests also compare the totals with a model that visits every cell of small archives. Headlines are
rounded, and the specification has every digit.

**A request that crosses the seam never counts a chunk twice.** It's proved that the count along
each axis is the number of different chunks that hold a cell that was asked for, even if the request
comes round into the chunk where it began. The same is proved for files.

**A suggested shape keeps to the limits on file count and size.** The search checks each candidate
on every call, and drops those that fail. It's proved that this check passes just the layouts that
have few enough files and no file that's too large, with its padding and index. It's also proved
that nothing else is suggested, that a suggestion keeps the archive's size and precision, and that
putting one to use doesn't alter it. That the search finds shapes, and good ones, is only tested.
It doesn't try every shape, so under very tight limits it can miss one. It then says that none was
found, and not that none exists.

Everything else is only tested: which cells the typical readers ask for, the estimated waits, how
numbers are written and read, the drawings, the documents, links and undo. The `zarr.json` is read
back as JSON, and hasn't been tried with a Zarr library.

## What it assumes

The brief leaves these open.

- The size limit is on each file. The count is of data files, so leave room for one of metadata.
- Nothing is compressed, and a kilobyte is 1,000 bytes.
- A file holds a box of chunks, as a Zarr shard does. If it has room for more than one, it has an
  index of 16 bytes for each, and 4 more.
- A partial chunk is padded to full size, as in Zarr, unless you choose to store it short.
- Fetched and wasted bytes are those of chunks. The wait also counts each file's index, and supposes
  that one thing is fetched at a time, so use it only to compare shapes.
- The grid covers the globe, with its seam at 180°. Only longitude wraps.
- Suggestions weigh the map and the town, and not the other readers.
- A chunk, a file or a request that no longer fits is shortened, and grows back when there's room.
- Choosing a sample archive resets the other choices, and Undo brings them back.
- The cube's temperatures and coastlines are sketches. A sliver is drawn thick enough to see. With
  over 40 chunks along an axis a block stands for several, as the caption says.

## Stet's parts

The page uses the starter's look, data_table, code_view, gestures, undo, icons, tabs, toasts,
tooltips and shortcuts. It leaves out range_slider for your own request, since its thumbs can't
cross, as a range over the seam would need.
