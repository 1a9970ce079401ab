# Reviews

## 2027-01-08, at 6455f21

Two small bugs. No count was wrong, no suggestion broke a limit, and nothing panicked.

### What was tried

All of it was on the built page, in Chromium.

- 574 drawn plans, of up to 100 million cells an axis and half with limits that a layout just fits,
  against a separate model: the counts in `layout.txt`, the day's sums, 887 suggestions and offers,
  and three typed regions on each. The slowest took 2 s from opening the link to the offer.
- 1,800 random steps by keys and mouse. After every fourth, the page was compared with its own
  address opened afresh. Each run of 40 was then undone to the start, and redone.
- 45 mixes on archives that aren't samples, against a separate search. The offer was at most 9%
  slower.
- Regions at the poles, at the seam and of no width; odd numbers, sizes and names; links that are
  cut short or break a rule; a held arrow key; both downloads, Copy and Copy link; and leaving a
  half-entered field for another reader or a button, by mouse and by touch at 320 px.

There's no Zarr library here, so `zarr.json` is still untried with one.

### Bugs

**1. A request that runs past the end is moved to other cells, where README.md says that it's
shortened.**

- Input: on "A daily century at 1°", select "Your own request". Enter a time length of 3,650, and
  then a start of 30,001. Under "Change its dimensions", set Time to 32,000.
- Right answer: days 30,001 to 32,000, which ask for 15,392,000 bytes. "What it assumes" says that
  "a request that no longer fits is shortened, and grows back when there's room".
- What it did: `layout.txt` has days 28,351 to 32,000, and asks for 28,090,400 bytes. That's 1,650
  days that she never asked for, with no warning.
- A typed length does the same. After the region `5, -170, -5, -120`, a latitude length of 120 moves
  the north edge from 5°N to 30°N. A test and a claim expect the move, so it may be README.md that's
  wrong.

**2. A click on Download can be lost, just after a chunk's length is typed.**

- Input: open the page in a 1920 × 1080 window. Type 365 in the chunk's Time field, and don't press
  Enter. Scroll Download to the middle of the window, and click its center.
- Right answer: `layout.txt` is downloaded, with the new chunk, as it is at 1366 × 681.
- What it did: the chunk changed, the button moved down 28 px while it was pressed, and nothing was
  downloaded or said. The same happened at 1400 × 913, and with a length of 1,000.

### For the owner to decide

These look deliberate, and README.md names the first four, but each could hurt a curator.

1. **A region doesn't follow a change of grid.** On the 1° sample, enter `5, -170, -5, -120`, and
   then set the dimensions to 720 × 1,440. The El Niño box becomes 68.75°N to 66.25°N and 177.5°W to
   165°W, with no warning, and the mix is then fitted to that. The first request does follow the
   grid until it's edited, which makes this easy to miss. Should the page warn?
2. **Columns always start at 180°,** though many archives start at 0°, and the field takes their
   longitudes. On the 1° sample with a longitude chunk of 100, `5, -10, -5, 10` touches 8 chunks and
   fetches 350 MB. In an archive that starts at 0° it begins at column 351, for 16 chunks and
   701 MB. The page has no setting for this, and `zarr.json` doesn't say where it starts.
3. **Choosing a sample drops her requests, names and counts without asking.** Undo brings them back,
   but after a reload they're gone, unless she kept a link.
4. **The file limit leaves out `zarr.json`.** With a limit of 748, the 1° sample's 748 files are
   "Within the limit", and the store has 749.
5. **A request can have the name of a section of `layout.txt`.** Name one "A day's mix", and the
   file has two sections with that title, of which the first isn't the day's total.
6. **Back over a hand-typed `#fragment` leaves an older plan in the address.** Set the time chunk to
   10, add `#mix` to the address, set the chunk to 20 and go Back. The page has 20, and its address
   has 10.
