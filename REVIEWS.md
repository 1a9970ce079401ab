# Reviews

## 2027-01-08, at 6455f21

Two small bugs. No count was wrong, no suggestion broke a limit, and nothing panicked.

### What was tried

All of it was on the built page, in Chromium.

- 574 drawn plans, of up to 100 million cells an axis and half with limits that a layout just fits,
  against a separate model: the counts in `layout.txt`, the day's sums, 887 suggestions and offers,
  and three typed regions on each. The slowest took 2 s from opening the link to the offer.
- 1,800 random steps by keys and mouse. After every fourth, the page was compared with its own
  address opened afresh. Each run of 40 was then undone to the start, and redone.
- 45 mixes on archives that aren't samples, against a separate search. The offer was at most 9%
  slower.
- Regions at the poles, at the seam and of no width; odd numbers, sizes and names; links that are
  cut short or break a rule; a held arrow key; both downloads, Copy and Copy link; and leaving a
  half-entered field for another reader or a button, by mouse and by touch at 320 px.

There's no Zarr library here, so `zarr.json` is still untried with one.

### Bugs

**1. A request that runs past the end is moved to other cells, where README.md says that it's
shortened.**

- Input: on "A daily century at 1°", select "Your own request". Enter a time length of 3,650, and
  then a start of 30,001. Under "Change its dimensions", set Time to 32,000.
- Right answer: days 30,001 to 32,000, which ask for 15,392,000 bytes. "What it assumes" says that
  "a request that no longer fits is shortened, and grows back when there's room".
- What it did: `layout.txt` has days 28,351 to 32,000, and asks for 28,090,400 bytes. That's 1,650
  days that she never asked for, with no warning.
- A typed length does the same. After the region `5, -170, -5, -120`, a latitude length of 120 moves
  the north edge from 5°N to 30°N. A test and a claim expect the move, so it may be README.md that's
  wrong.

**2. A click on Download can be lost, just after a chunk's length is typed.**

- Input: open the page in a 1920 × 1080 window. Type 365 in the chunk's Time field, and don't press
  Enter. Scroll Download to the middle of the window, and click its center.
- Right answer: `layout.txt` is downloaded, with the new chunk, as it is at 1366 × 681.
- What it did: the chunk changed, the button moved down 28 px while it was pressed, and nothing was
  downloaded or said. The same happened at 1400 × 913, and with a length of 1,000.

### For the owner to decide

These look deliberate, and README.md names the first four, but each could hurt a curator.

1. **A region doesn't follow a change of grid.** On the 1° sample, enter `5, -170, -5, -120`, and
   then set the dimensions to 720 × 1,440. The El Niño box becomes 68.75°N to 66.25°N and 177.5°W to
   165°W, with no warning, and the mix is then fitted to that. The first request does follow the
   grid until it's edited, which makes this easy to miss. Should the page warn?
2. **Columns always start at 180°,** though many archives start at 0°, and the field takes their
   longitudes. On the 1° sample with a longitude chunk of 100, `5, -10, -5, 10` touches 8 chunks and
   fetches 350 MB. In an archive that starts at 0° it begins at column 351, for 16 chunks and
   701 MB. The page has no setting for this, and `zarr.json` doesn't say where it starts.
3. **Choosing a sample drops her requests, names and counts without asking.** Undo brings them back,
   but after a reload they're gone, unless she kept a link.
4. **The file limit leaves out `zarr.json`.** With a limit of 748, the 1° sample's 748 files are
   "Within the limit", and the store has 749.
5. **A request can have the name of a section of `layout.txt`.** Name one "A day's mix", and the
   file has two sections with that title, of which the first isn't the day's total.
6. **Back over a hand-typed `#fragment` leaves an older plan in the address.** Set the time chunk to
   10, add `#mix` to the address, set the chunk to 20 and go Back. The page has 20, and its address
   has 10.

## 2027-01-08, a second look, at e7e9271

No new bug. The code hasn't changed since the review above, so its two bugs are still open.

### What was tried

It was all on the built page, in Chromium, and mostly where that review didn't look.

- The screen, where that review checked `layout.txt`. On 187 drawn plans, a separate model agreed
  with the totals, waits and shares, with the figures and the cube's lit boxes for 1,433 readers,
  and with the waits of 4,345 dots. The dots were in order, and kept to the limits once padded.
- 126 drawn limits, on three samples and four other grids, which were then mostly loosened. That
  never made the fairest shape or the offer more than about 2% slower. The two ends of the
  suggestions were compared with the offer for that reader alone: see 3 below.
- 75 limits that a layout just fits, on grids larger than the 1 km sample's. A shape was always
  found. With ten readers and 100 million time steps, 40 plans each had an answer within 1.5 s.
- A worker whose script is missing, isn't a script or is 6 s late, and going offline.
- Leaving the page and coming Back, with and without the browser's cache of pages; links with other
  parameters or bad escapes; Tab from field to field; typing while a search ends; Undo by keys;
  sorting the table; dragging off the cube; print styles; and widths from 320 to 1,260 px.

`zarr.json` is still untried with a Zarr library.

### For the owner to decide

None of these breaks SPEC.md or README.md, but each could hurt a curator. The worst is first.

1. **With "Stored short", the offer can be very slow in Zarr.** On the 1° sample, choose Stored
   short. Give "Your own request" the last week (time length 7, start 36,519) and 10,000 times a
   day, and use the offer. Its time chunk is 7,303, which leaves that week in a chunk of 10 days,
   and the day's wait is 4.98 min. But `zarr.json` pads that chunk, so the request fetches 210 MB in
   place of 288 kB, and the day's wait is 5.92 hours. The offer for Padded waits 8.13 min. The
   warning and the "in Zarr" rows speak only of what's stored. Should they speak of readers too?
2. **On a phone, scrolling can change the plan.** At 390 px with emulated touch, open the page, put
   a finger on the middle of the chunk's Time slider and swipe straight up. The page scrolls, and
   the chunk goes from 3,650 to 180, for 13,804 files in place of 748. The slider is carried away
   with the scroll, so it's easy to miss. A request's sliders do the same. So does a bare slider in
   Chromium, and Undo takes it back, but these are over half the width of the screen.
3. **"Time series" isn't the best shape for a time series when the limits are nearly full.** On the
   0.25° sample, allow 68,000 files of 2 GB, and press Time series. The town waits 571 ms. A chunk
   of 876,600 × 1 × 1 × 1, with 1 × 1 × 38 × 15 in a file, keeps to the limits and waits 75 ms,
   though its map is ten times slower. On another grid the town's gap was 18 times. README.md
   measures only the fairest shape. The Maps end was at most 20% slower than the offer for maps.
4. **The offer fits "One day's map" to the middle day alone.** On the 0.25° sample, give the map
   1,000 times a day and use the offer, whose time chunk is 28 hours. The page says 1.96 s, but five
   days in seven straddle two chunks, as day 18,265 does, and wait 3.91 s. README.md says to add
   other days as requests, but the page doesn't, and the dots do prefer whole days.
5. **A double click on Remove removes two requests,** if she has three or more, since the next one
   takes the first one's place. It takes two Undos to get both back.
6. **A number with a comma is hard to edit in place.** Add a 0 to the 1,000 in "Most files", and
   `1,0000` is refused with "takes a whole number from 1 to 9,223,372,036,854,775,807". That doesn't
   say that the comma is what's wrong.
