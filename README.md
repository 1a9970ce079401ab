# Climate Data Chunk Shaper

An archive stores temperatures by time, height, latitude and longitude, in blocks called chunks. A
reader must fetch a whole chunk to get any of it, so a shape that suits a map is a poor one for a
time series. This page shows a curator what each shape costs, finds better ones, and writes the
layout out for Zarr.

## From an archive to zarr.json

Run `stet run --watch`, which needs Node 22.15 or later, and open the address that it prints. The
page has no server, and has been tried only in Chromium. This example shapes an archive for people
who study El Niño.

1. Keep the archive "A daily century at 1°". It takes 177 GB in 748 files. The same panel lets you
   type an archive of your own, and shape its chunks and files by hand.
2. Select "Your own request", type `5, -170, -5, -120` in "Region in degrees", and press Enter. The
   cube lights its chunks. It asks for 21.9 MB, and has to fetch 315 MB.
3. Under "Suggested shapes", set "Most files" to 500. The layout is now "Over the limit of 500".
   Each dot on the chart is a shape that fits, weighed for just the map and the town.
4. Under "Your mix", set "Times a day" to 100 for "Your own request". The day's wait is ≈ 6.45 min.
   "Best for your mix" offers the chunk 1,583 × 1 × 12 × 60, which waits ≈ 59.8 s.
5. Click "Use this shape for your mix". The archive now takes 167 GB in 108 files, and your request
   fetches 31.9 MB.
6. Under "Layout specification", select `zarr.json` and click Download. Its chunks are
   `[1583, 1, 12, 60]`, in files of `[12664, 5, 60, 120]`. `layout.txt` has the counts to the byte.

`stet test` runs the tests, `stet prove` proves the claims, and `stet release` writes site/dist. In
site/src, `rules/` has the counting and the searches, `drawing/` the geometry, `views/` the panels,
and `editor.stet` the state. The page uses Stet's own look and parts. It leaves out range_slider,
whose thumbs can't cross as a range over the seam needs.

## What is proved

These are proved for archives of up to 100 million cells on each axis.

- The counts of chunks, files and bytes are exact and can't overflow, with partial chunks, padding
  and indexes. A request over the seam never counts a chunk or a file twice. A day's figures are the
  sum of each reader's, times its count.
- A chunk and a file are as you chose them, or else the most that fit.
- A time step is as long as its label says. The map is the whole surface for one day, the town is
  one cell for up to the last 100 years, the balloon has every level, and the Pacific crosses the
  seam. The readers' other dates and their coordinates are only tested.
- Your own request is counted as you gave it, as far as the archive goes, and changing one of its
  fields keeps the others. Longitude wraps for at most one turn. On the other axes it stops at the
  end, and a start that's past the end takes the last cell.
- A region gives a request just the cells that it overlaps, and changes nothing else. Its four
  angles are refused just when they break the rules below.
- A change of grid counts a box of yours as altered just when it then starts or ends at another
  hour, level or angle, unless it goes the whole way round both times.
- You have one to six requests, and no two readers share a name. Adding, removing, renaming or
  setting the count of one leaves the others alone.
- The cells to light on the cube and the bars are those that are counted.
- Each dot and each offer is checked on every call, and the check is proved right. So it stores the
  whole archive within both limits, even once Zarr pads it, and using it doesn't alter it. The
  search for dots never crashes, and finds one if any of its usual shapes fits.
- "No shape can fit" means that none exists. "No shape was found" makes no such promise.
- If the mix's search finishes and there's a dot, you get an offer or "already the best found".
  Either way, that layout keeps to the limits, and neither a dot nor a layout in use that keeps to
  them is quicker. Once the offer is in use, it's the best found.
- Packed data holds 170 K to 340 K to within half a step, and never as the value that marks a gap.
- "Fetches in Zarr" is what Padded would fetch, and there's none just when that's no different.
  Where Zarr's sizes are left out, padding changes neither of them.

Everything else is only tested. That includes the controls, reading what you type, the warnings, the
drawings, the downloads' text, links, Undo, the bytes in each precision, the waits, and how good the
searches' shapes are. Typed values and links are checked as they're read. `zarr.json` is tested
against a model of Zarr, and not a Zarr library, and touch is tested without a real phone.

## Rules and limits

### Storage

- Nothing is compressed, and a kilobyte is 1,000 bytes.
- A file holds a box of chunks, as a Zarr shard does. If it has room for several, its index takes 16
  bytes for each, and 4 more.
- The size limit is on each file, and the count leaves out `zarr.json`.
- A wait is an estimate for comparing shapes. It supposes that chunks and indexes are fetched one at
  a time, and that nothing is cached. Fetched and wasted bytes leave out the indexes.
- A gap is NaN in floats, and is both `fill_value` and `_FillValue` in packed data.
- Zarr pads a partial chunk even if you choose "Stored short". Where that changes a figure,
  `layout.txt` adds rows marked "in Zarr", even for a reader whose count is 0. The day and the offer
  add "Day's wait in Zarr" if it changes their bytes. The `zarr.json` tab warns of the padding, and
  of a file that it takes over the limit. The searches go by the edges that you chose, so choose
  Padded to get the best shape for Zarr.

### Requests

- "Add a request" copies the selected box as it's shown, names it "Request N" with the lowest free N
  from 2, and selects it. A double click on Remove removes two requests.
- A name is trimmed, and has 1 to 40 Unicode code points on one line. Capitals tell names apart. A
  request may have the name of a section of `layout.txt`.
- "Times a day" runs from 0 to 1,000,000, and starts at 1. If every count is 0, there's no day and
  no offer.
- A start may be any cell, and a length anything up to the axis's size. The fields show what's
  counted. A request, a chunk or a file that was shortened to fit grows back when there's room.
- The grid covers the globe in equal steps from the North Pole and from 180°. If your archive starts
  elsewhere, such as at 0°, its cells and counts can differ.
- A region is north, west, south and east, each with an optional `-` and up to six decimal places.
  `.5`, `5.` and `+5` are refused. Latitudes run from -90 to 90, and north can't be less than south.
  Longitudes run from -180 to 360, and are at most 360 apart, which means the whole way round.
- A region runs east from its west edge, and leaves out cells that it only touches. One with no
  width or height takes the cells that hold it: on a boundary, those to the south or east, and at
  the South Pole, the last row. The field then empties, but refused text stays with its reason.
- When the grid changes, a request keeps its cell numbers, so enter its region again. A warning
  names each one that was altered. The first request follows the grid until you edit its box. Undo,
  Redo, samples and links don't warn.

### The page

- The address holds the whole plan, and each change is one step of Undo. Going Back over a
  hand-typed fragment leaves an older plan in the address. A link that breaks these rules is called
  damaged, and one from before there was a mix opens with every count at 1.
- Choosing a sample resets every other choice, without asking.
- A count's commas must be in the right places, so `1,0000` is refused.
- The offer says "Searching…" after a change, and never shows an earlier answer. While a slider is
  held, the readers' table and `layout.txt` catch up about eight times a second.
- Scrolling never changes the plan. A finger changes a slider once it taps, or goes over 16 pixels
  along it and less far up or down. An interrupted drag keeps its change.
- A click first enters what you've typed, and counts even if that moves or covers the button. It
  doesn't if the button goes or is disabled, or if you slide off it.
- The cube's temperatures and coastlines are sketches, and a sliver is drawn thick enough to see.
  With over 40 chunks on an axis, a block stands for several.

### The searches

Each search stops after a set number of tries, and so can miss the best shape. Each was measured
once against a much longer search, on over 4,000 drawn cases. Its shape waited at most this much
longer.

| Search                                               | Half | 90% | 99% | All |
|------------------------------------------------------|------|-----|-----|-----|
| "Fairest", against tiles up to twice as long as wide | 0%   | 2%  | 8%  | 29% |
| The offer, against those tiles                       | 0%   | 1%  | 3%  | 7%  |
| The offer, against any tile                          | 0%   | 3%  | 7%  | 14% |

- The dots pass over a gain of under 3%. They prefer square tiles, so one four times as long as wide
  has to be 18% quicker, and a chunk that splits days has to be 10% quicker.
- With nearly full limits, "Time series" may not be the quickest shape for a town. On the 0.25°
  sample in 68,000 files of 2 GB, its town waits ≈ 571 ms, where a typed shape waits ≈ 75 ms.
- On a grid larger than the 1 km sample's, the dots try only 400 lengths for a side. That wasn't
  measured, and the search may give up though a shape fits.
- By its last try, the offer looks only for a gain of 10%. It tries up to 8,000 lengths on an axis.
  A strip has to be up to 10% quicker than a square, unless it's a dot or the layout in use.
- The offer fits each box just where it is, and so fits "One day's map" to its one day. On the 0.25°
  sample, 1,000 maps a day get a chunk of 28 hours, which most other days straddle. Add such days as
  requests too.
