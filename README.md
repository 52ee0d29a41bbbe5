# Well Survey Reader

A web page that turns a pasted drilling survey into a well's path underground. It joins the readings
with minimum curvature arcs, draws the well from above and from the side, explains each station,
singles out readings that make suspicious kinks, and finds where each hot water inflow is. Given a
location, it puts them on the map. It has no server, and keeps the survey in the browser.

It's written in Stet, whose pages are experimental. It has only been tried in Chromium.

    stet run --watch    # serves it at http://127.0.0.1:8080
    stet prove          # proves the claims
    stet test           # runs the tests, of which the page's need Chromium
    stet test --scripts # also runs test/wheel.py, which needs Python
    stet release        # writes the site to site/dist

## Using it

1. Press **New survey** and paste rows of distance, tilt and direction, or open or drop a text file.
   Tabs, commas, semicolons or spaces may separate the cells. A header such as `MD, Inc, Azi` picks
   those columns out of a wider table, even from behind a `#`. Any other line that begins with `#`
   and a space is a comment.
2. Select a station in the table, a drawing or the chart of bends, to have its true depth, sideways
   offset and sharpness of bend explained. The arrow keys step along the table and the chart.
3. Select a suspect reading to see what its neighbours suggest, and where the well would go without
   it. The **+** buttons zoom in on the selection. A pinch zooms too, and so does the wheel with Ctrl
   or Command held. A zoomed drawing can be dragged.
4. Add an inflow by its distance along the well. **Download** gives the stations or inflows as CSV,
   in the page's unit or converted to the other.
5. Fill in any part of **Location** to put the well on the map.

The three examples are invented.

## Headers

The lines of text above the first row are its header. A title is known by its first word, in upper or
lower case, so `MD (ft)` and `Tilt from vertical` are both understood. But one with TVD, TVDSS,
Vertical, Temp, Temperature or Pressure in it isn't the distance, and one such as `Drift Direction`,
with a name for the direction in it, isn't the tilt.

| Column | Titles |
|-|-|
| Distance | MD, Measured. If there's neither, Distance, Depth or Dept |
| Tilt | Inc, Incl, Inclination, Tilt, Drift, Dev, Devi, Deviation |
| Direction | Az, Azi, Azm, Azim, Azimuth, Direction, Dir, Bearing. If there's none of those, True or Grid and then one of them |

- **In a header that's separated by spaces,** titles end at gaps of two or more spaces, if that gives
  as many titles as the first row has cells. Otherwise each word is a title, except that `Measured
  Depth` is one, and a word that opens with a bracket belongs to the title before it. If the header
  then names all three columns, it's trusted only where it has as many titles as the first row has
  cells, or where those three are its first three titles. If not, it's refused. So
  `Grid Azimuth` needs the wider gaps round it.
- **Gaps or words can fall in step with the cells by chance.** That's caught where one of the first two
  titles opens with the names of two columns, as in `MD Azi  Inc  Tool`, and where True, Grid, Closure,
  `m` or `ft` would be taken for the tilt's title, as in `MD Grid Azimuth Angle`. It's missed otherwise,
  as in `MD  TVD Inc  Azi  Tool` over four cells, and the first three columns are read, with a note.
- **With tabs, commas or semicolons,** each cell is a title. Cells are only joined in that way if it
  gives as many titles as the first row has cells. Above a row that's separated by spaces, gaps are
  tried before commas, so `MD, m` can be one title.
- **A spaced header with a stray tab, comma or semicolon** is read by its spaces, if that names as many
  columns or more, unless its separators give all three and a title for each cell. A stray at either end
  is passed over. With one among its titles, a line that names all three is obeyed if they're its first
  three titles, and is otherwise refused. But over three cells it may name them in the usual order, and
  beside a full header it's a caption unless it names all three and has a title for each cell. So with
  no full header, a sentence with a comma that mentions two columns can be refused. Strays are missed if
  they cut the line into three titles or more, and the rows have that same separator. A `|` is no
  separator or stray, so `MD|Azi|Inc` names only the distance.
- **A line break inside a quoted title is a space,** and the lines keep their numbers. A quote is taken
  for a stray, and joins no lines, if it isn't closed above the first row, if it's closed in the middle
  of a word, or if a line's worth of what it quotes is a header by itself. So a title is left in pieces
  if one of its lines would pass for a row, and that line is named.
- **Two titles that tie for a column** get a line that names all three refused. The message quotes
  both, and says to retitle the unwanted one `Other`. No line is blamed for disagreeing with it until
  then. There are two exceptions. Of titles that are the same word for word, the first wins: case,
  spacing, brackets, full stops, commas and underscores make no difference, but digits and units do.
  And in a spaced header that's trusted only for its first three titles, later ones don't tie. So the
  wrong column is still read if it's the first in either exception, or if its title is the better one,
  as `MD (plan)` is beside `Depth`.
- **Where no line names all three columns,** the first three are used, with a note, unless a line
  names two of them and puts either out of its usual place: distance first, tilt second, direction
  third. That header is refused.
- **Where a line does name all three,** any other line that names two or three has to agree with it,
  or is refused. But one that names only two, and doesn't have a title for each of the first row's
  cells, is a caption, such as `Depth from rig floor, azimuth from grid north`, and is passed over.
- **A line that begins with `#`** is a comment, unless the `#` is a title of its own before a tab,
  comma or semicolon, and the line names two columns or more. That `#` then counts as a column, even
  if the rows have no cell for it.
- **A comment's `#` has to be followed by a space, tab, comma, semicolon, digit or nothing.** Any other
  line that begins with `#`, such as `#SPILL!` or `######`, is named and told to put a space there. Above
  the first row, that goes only for a line with two numbers or more, and such a line
  doesn't count as the first row. `#N/A`, `#REF!`, `#VALUE!`, `#DIV/0!`, `#NAME?`, `#NUM!` and `#NULL!`
  are cells like any other. So a row is still left out in silence if its first cell is a lone `#` or
  begins like `#1 feed zone`, or if it's above the first row and has fewer than two numbers, as
  `#NV,#NV,#NV` has.
- **A comment above the first row is a header line like any other** if no other kind of header line
  names all three columns, and if, without its opening `#` signs and spaces, it names all three and
  has as many titles as the first row has cells. Other comments stay comments. So a header behind a
  `#` is missed, and the first three columns are read, if one of its three titles isn't known, or if a
  remark, a blank or a cut number gives the first row another number of cells.
- **A refused header** is named by its line, with what to change in it. No path is drawn, downloads
  wait, and no row is read or blamed until it's fixed.

## The header's unit

- **It's taken from the distance's title,** in the lines that name the most columns. If no title is
  known for the distance, that's the first column's, and if none is known at all, it needs brackets. The
  units are ft, feet, usft, m, metres and meters, and `ft` and `m` also count with KB, RKB, RT, DF, GL
  or MD joined on.
- **Failing that, it's taken from that column in a line of units just below.** The cell has to have no
  digit, and either open with a bracket or hold only a unit, one of those datums or `Depth`. In a spaced
  line without a cell for each title, it's the word that lines up under the distance's title.
- **Open uses that unit.** While the page's differs, a warning offers to change it, and downloads wait.
- **A unit is missed anywhere else,** and the page's is then used with no warning. That goes for one on
  the rows, one with another word joined on, as in `ftBRT`, and the `ft` of `MD ft` where each word is
  a title. It goes for a comment, unless that's the header or the line of units under one that is. And
  it goes for a caption. A line that names fewer than two columns is taken for one if a cell is a
  number, if the distance's title has a digit, or if it has neither three titles nor a known one for
  the distance.

## Location

Its four parts are optional, and work alone or together.

- **The wellhead's easting and northing** are each within ±100,000,000. A point's are those plus how
  far east and north it is, with no projection or scale factor.
- **The wellhead's elevation** above sea level is within ±100,000. A point's is that less its true
  depth. The table gains a column for it, and the side view marks sea level where that's in sight.
  Both of these parts show in the explanations and the list of inflows. The drawings' axes and all
  offsets are still measured from the wellhead.
- **A north correction,** from −180° to 180° with east positive, is added to every direction, giving
  one from 0° to under 360°. Positions, bearings and drawings use that. The survey's text, the table's
  Direction and what a suspect's neighbours suggest stay uncorrected, and a station's explanation gives
  both directions. A turn is “across north” by the corrected ones.
- **A tie-in** gives the first row's distance, true depth, north and east, from an earlier survey. The
  path starts there, and so does every comparison. The correction doesn't move it. Its row has no bend
  and no finding. The hole above it is unknown, so a dashed violet line joins it to the wellhead, and an
  inflow up there has no position.
- **A tie-in is refused** if its distance is 0 or isn't the first row's, if its true depth, up or down,
  is more than its distance, or if its straight line from the wellhead is over 1 longer than its
  distance. With none in use, a first row beyond 100 m, or 300 ft, gets a warning.
- **Numbers are read as a distance is,** but may be negative, with `-` or `−`. So `-1,250` is refused,
  and `1,250.5` and `7,098,765.1` are read. A part that's half filled, unreadable, out of range or
  refused is named beside its fields, with its first mistake, and by the results. It isn't used, the
  other parts still are, and downloads wait. A tie-in is refused while no row has been read.
- **Downloads** keep their columns, with the first three as pasted unless the distance is converted.
  For the parts in use they add `Corrected azimuth (deg)`, for stations only, and then `Easting`,
  `Northing` and `Elevation`. A correction of 0 is in use, and a vertical row's azimuth is corrected
  like any other.
- **It's kept with the well,** through reloads and Undo. New survey, Open and Examples clear it, and
  editing rows doesn't. Metres and Feet only relabel it. A well that was saved without one opens with
  none.
- **Opening a stations' file doesn't restore its location.** Only its first three columns are read, so a
  well that had a north correction or a tie-in takes another path until those are typed in again.

These must always hold:

- A north correction never changes a true depth, a bend or a finding. The wellhead's coordinates and
  elevation change no other figure.
- No position is ever given for hole above a tie-in that's in use.
- Neither true depth nor elevation changes by more than the distance drilled, from the wellhead or
  between any two points, downloads included.

## Downloads in the other unit

With the page in metres, **Stations in feet** and **Inflows in feet** save `stations-ft.csv` and
`inflows-ft.csv`. With it in feet, **Stations in metres** and **Inflows in metres** save
`stations-m.csv` and `inflows-m.csv`. Each has the rows and columns of the plain download, and is
available when that is.

- **A foot is exactly 0.3048 m.** That's the international foot. Some map grids use the US survey
  foot, which is two parts in a million longer, so on those a northing of 7,000,000 m would be out
  by 46 ft.
- **Every length is converted,** and written to two decimals. None is more than 0.01 from the exact
  conversion of the unrounded figure. The limits on what can be typed don't apply.
- **A depth or an elevation may be rounded the other way,** where the nearest hundredths would change
  by more than the file's distances do. The wellhead's elevation counts as its nearest hundredth, which
  is what a row at 0 shows.
- **The stations' file opens again** in its own unit, if it's within the limits on distances and on a
  file's size. So stations that would share a hundredth get the fewest decimals that tell their
  distances apart, and their depths and elevations may get more too. Where even six decimals don't
  part two stations, the second is put a millionth further on. That's never taken past half a
  hundredth, so a run of some 7,000 rows, each a millionth of a foot from the last, won't open again.
  Inflows always have two decimals, so two may be written at one distance.
- **The dogleg is per 30 m or per 100 ft,** for the file's unit. Findings are the page's, so a dogleg
  can be over the limit and have none. Names, tilts, directions and empty cells are unchanged.

These must always hold, and so must the rules above about depth and location:

- A download in the other unit changes nothing in the well that's open.
- The two plain downloads convert nothing, and aren't affected by any of this.

## The rules, and what's proved

Three gaps apply to all of these rules:

- **The proofs start from cells and titles as the page has read them.** Splitting a line, reading a
  number, and recognising a title or a unit are only tested. A text that's misread there can give a
  wrong well with no line named. This page gives the known limits, and REVIEWS.md has more, for the
  owner to decide.
- **The proofs end at the calculations.** Passing them the right figures, and showing, drawing or
  downloading their answers, are only tested.
- **The trigonometry is only tested,** so no position or sharpness of bend is proved to be right.

A rule that's “checked on every call” isn't proved. A figure that broke it would stop the calculation,
and not be shown. That no survey trips such a check is only tested.

**No file is ever saved while a row, the header, the unit or the location needs fixing.** It's proved
that the page has just one way to save a file, and that this saves nothing if the survey and location
that it's given have a line or a mistake named, or a header in the other unit. That it's given the ones
that are open, that it does save once they're right, and finding the header's unit are only tested.

**Undoing never gives a mixture of two wells.** This is only tested, in Chromium, with the undo and redo
keys after each way of replacing a well.

**Distances strictly increase, and offending rows are named without being reordered.** It's proved
that:

- Unless the header is refused, a row is named exactly when it can't be read, or is no further along
  than the last one above it that could. Each is named once, in the order of the lines.
- The stations are the rows above the first that's named, in their order, with the numbers from the
  chosen columns. So if nothing is named, every row is a station.
- Every line is a row or is reported as part of the header, unless it's empty or is taken for a
  comment. No line below the first row is taken for a header, and nor is one with two numbers and no
  opening `#`.
- A line is only taken for a comment if its `#` is followed as “Headers” says, or if it's above the first
  row and has fewer than two numbers. Any other that begins with `#` is never a station, and is named
  unless the header is refused. That leaves out the seven errors that are read as cells.

The reason that's given for a bad row is only tested.

**A short or long row that's separated by spaces never becomes a station.** That's proved, and so is
that it's named unless the header is refused. But not every blank cell makes its row short, nor every
cell of two words makes it long. “What was decided”, below, gives the count and what it misses.

**A header that names at least two of the three columns is obeyed or refused, and never overruled.**
That's proved for each line in which the page recognises two or three titles, unless it's a caption or
a comment. It doesn't cover titles that the page fails to tell apart, and “Headers” says when that can
happen. Reading titles that have line breaks, no-break spaces or strays is only tested, on generated
headers, and so is taking a line with a stray for a caption. It's proved that joining a quoted title's
lines reports each that it takes, and changes none from a given line on. That this line is the first row
is only tested.

It's also proved that a column goes to the first of its best titles, and that ties, spaced headers and
headers behind a `#` are trusted only as “Headers” says. A header with its columns in the usual places
is proved to be refused only for a tie, and a refusal to name a header line and read no row. Which
titles are best, which are the same, and that a tie is noticed in each of the three columns are only
tested.

**The arcs join up.** It's proved that the first begins at the tie-in or else the wellhead, and that
each other begins at the place and the reading where the one above ends. That an arc leaves and arrives
in the directions that its readings give is only tested.

**A turn from 359° to 1° is two degrees.** It's proved that the turn between any two directions is the
short way round. That the arcs and their sharpness agree with it is only tested.

**Vertical depth never grows by more than the distance drilled.** Within one arc, that's checked on
every call. From there it's proved exactly, between the wellhead and any point, between any two
stations, and between an inflow and any station, with or without a tie-in.

No station's depth is trimmed to fit, which is proved too. An inflow's may be moved by a millionth, and
by one more in a file, and that limit is checked on every call. Figures on the page are rounded
separately, so a difference of two of them can be out by one in the last place.

**Each download keeps that rule, for depth and for elevation.** A plain file's depths are in hundredths
if all of its distances are, and in full otherwise. Its elevations are in hundredths only if the
wellhead's is too. It's proved that rounding in those cases keeps the rule, and that inflows which are
in order down the well keep it with each other. Choosing when to round, and putting the inflows in
order, are only tested.

The stations' and inflows' files are rounded separately, so the rule can be out between them: by half a
hundredth for plain files, and by up to 0.03 for converted ones.

**A converted distance, depth or elevation is within 0.01, and keeps the rule about depth.** That the
unrounded figures keep the rule is checked on every call. It's proved that:

- They're converted at exactly 0.3048 m to the foot. A distance is then rounded by at most 0.005, and a
  depth or an elevation by less than 0.01.
- No depth or elevation changes by more than the written distances do, from the wellhead or between any
  two rows of a file. They're in hundredths if all of the distances are.
- A station's distance is its nearest hundredth, unless a neighbour would share that.
- The stations' distances still increase, unless over 4,000 in a run average less than a millionth apart.

The rest is only tested: converting the other lengths and the dogleg, that no figure is rounded the
other way or given more decimals without need, that the stations' file opens again, and that a download
leaves the well as it was.

**A north correction never changes a true depth, a bend or a finding.** That's proved for every station
of any survey, with or without a tie-in, and for every inflow's depth. It's proved too that a corrected
direction is the sum, from 0° to under 360°. That the well is turned by that angle is only tested,
against the same well with its directions retyped.

**The wellhead's coordinates and elevation change no other figure.** The path is worked out without
them. This rule is only tested, and so are the eastings, northings and elevations themselves.

**A tie-in is accepted exactly when it meets the rules under “Location”, and nothing above it has a
position.** Both are proved. So is that its row is at its true depth and has no finding, and that a path
for comparison has the same tie-in and correction. That its row is at exactly its north and east, that
the readings below are judged as if nothing were above, and the reason that's given for a refusal are
only tested.

**Each part of a location that's filled in is either used or named.** It's proved that each is either
accepted or given a mistake, and that a half-filled one is never accepted. That a good part is accepted,
and then applied, is only tested.

**Suspect readings stay in the calculation.** It's proved that every reading of a survey becomes a
station with its values unchanged, and that a path for comparison lacks just the lines that it's told
to leave out.

**A reading is suspect exactly when it meets the rule under “What was decided”.** That's proved for
every station, and so is which bends are called sharp. It's also proved that no bend over the limit goes
unflagged, and that a well without one has no findings. And it's proved that a suspect has at most one
neighbour that's suspect too, and that this is found. A wrong reading needn't meet the rule, so a well
with no suspects may still have one.

**An inflow has a position exactly when the path reaches it,** so not above a tie-in or beyond the last
reading. That's proved, and so is that the position is on the arc which spans its distance.

**The line that's drawn keeps to the arcs, and every inflow lies on it.** This is only tested, to within
a pixel, from the whole well to the greatest zoom, on generated wells from level to nearly vertical.

**One inflow's mark never hides another's.** Marks that would overlap become one, such as `2–3` or
`1, 4–6`, with a tip on each inflow, unless zooming parts them. Past three runs of numbers it gives a
count, such as `5 inflows`. A tap on it selects the first, and the list selects any. It's proved that
no two marks' numbers are placed so that they touch, that marks are only joined where they'd be too
close, and that each inflow which the path reaches is in just one, with a tip at its position. A mark's
label, its width and its place beside the inflow are only tested.

The trigonometry is tested against circles worked out by hand, against the drilling handbooks' formula
on generated wells, and by walking along arcs in small steps, including those that are all but straight
or all but turn right round. Page tests read back the figures, the drawings and the downloads, pinch a
drawing, and paste a survey of 5,000 rows. A script turns the wheel with Ctrl and with Command. Nothing
has been compared with commercial survey software.

## What was decided where the brief is silent

- **A bad row ends the path.** Every bad row is named, the well is drawn down to the row above the
  first, and downloads wait until all are fixed. A row that's out of order is named along with the
  one above it, since either could be wrong.
- **A remark may follow a row's numbers,** with punctuation of its own. A line that opens with two
  numbers, or with three words that begin with digits, is a row even if it can't be read.
- **A short row is named if it's separated by spaces,** since a blank cell shifts the rest. Count the
  cells that come straight after the last of the three columns, up to the first that's neither a
  number nor `-`. A row with fewer than the first row is short, with or without a header, and is told
  to put `-` in each empty cell. That also names a good row which leaves off its last columns, and
  every row below a first one that has a number too many. It misses a blank in the first row, and
  those in any row that has no more blanks than the first. It also misses one where no number follows
  the three columns in the first row, or where a remark that opens with a number makes up the count.
- **A long row is named too, unless the three columns are the table's first three,** since a cell of
  two words shifts the rest. It has more by that count than the first row, and is told to join the
  cell's words, or to use tabs or commas. That also names a good row which fills a column that the first
  row leaves off, or whose remark opens with a number. It misses two words in the first row if the
  header's titles still match its cells, and in any row where a blank cell makes up for them. It can miss
  a cell such as `Run 2 of 3`, whose `of` passes for the start of a remark.
- **A number after the last column is named,** since a comma or a space may have cut one in two. That
  goes for a table of three columns, and for a wider one with a header and commas. Where commas
  separate both a row and a header that names all three columns, a number just beyond the header's
  last cell is named even in the first row, so a column of numbers there needs a title. Elsewhere it's
  missed if the first row is as wide, unless the header is plainly three cells. It's missed in any row
  if what the cut pushes past the last column is a blank or a remark.
- **A bend is sharp** if it's over the limit, which starts at 5° per 30 m, or per 100 ft.
- **A reading is suspect** if all three of these hold. An arc into or out of it is sharp. Joining its
  neighbours directly takes away at least a third of the bending, so the hole went out and came
  back. That new arc and the ones on either side of it are within the limit, or at most a third as
  sharp as the kink. So a real corner, a run of bad readings and a bad last reading show as sharp
  bends, and not as suspects. So does the 17 in a steady curve of tilts 4, 8, 17, 16, 20.
- **Two neighbours can both be suspect,** as in tilts 20, 17, 27, 24. The survey can't say which is
  wrong, so each one's explanation names the other's line, and says that perhaps only one of them is.
- **The well starts straight down** at distance 0, unless a row at 0 or a tie-in says otherwise. Depths
  are from distance 0, and directions are used as given unless there's a north correction.
- **Angles are always read as degrees, with tilt from vertical.** That's so even under a title such as
  `Inc (rad)`, `Inc (gon)` or `Inclination from horizontal`, and there's no warning.
- **An exact reversal** fits a half circle in any plane. The page turns it to the right, and says so.
- **Metres or feet** relabels the numbers, and converts none. Only a download converts them.
- Distances run from 0 to 100,000, tilts to 180° and directions to 360°, and each is kept to six
  decimals. A distance such as `1,250` is refused, since the comma could mean two things.
- A no-break space is a space, in the header and in the rows.
- A file that isn't UTF-8 is read as Latin-1. One in UTF-16 is refused.
- Each tab keeps its own well, even through a reload. A new tab opens the one that was changed last,
  which is the only one kept between visits. A replaced survey can be undone for 20 seconds.
- **The undo and redo keys reach back only to when the survey was last replaced,** by Open, a dropped
  file, an example, New survey or the Undo button. That goes for the location's fields too. The button
  brings back the whole of the last well. Pasting over the rows is an edit, and not a replacement, so it
  keeps the location and any inflows of the person's own.

## The code

It's all in site/src. These files have no vars or views.

| Files | Job |
|-|-|
| reading, survey | A row's numbers, the turn between directions, and the rule about order |
| cells, quotes, columns, header_unit, sheet | Reading pasted text. sheet/rules says what it has to be read as |
| location, placement, tie_in | A location as it's typed, the parts of it that are in use, and a tie-in's rules |
| heading, arc, path | Minimum curvature, and finding a point along the well |
| kinks | Suspect readings and sharp bends |
| plot, drops | Tracing and fitting a drawing, and placing the inflows' marks |
| conversion | Putting lengths in the other unit, and rounding them for a file |
| explain, words, report | The page's sentences, and the CSV files |
| download | When a file may be saved, and saving it |

well.stet and selection.stet have the state, and app.stet lays out the panels.

The page uses Stet's look, data table, code field, gestures, zoom rules and buttons, menus, toasts,
file button and icons. It leaves these parts:

- `Zoomable` itself, which magnifies a picture. The drawings are redrawn instead, so that their axes
  stay in sight and their labels keep their size.
- `DropZone`, which also takes pasted files. Cells that are copied from a spreadsheet can come with a
  picture of themselves, which mustn't be opened as the survey.
- The data table's `grid` and its sorting. The pasted text is the one place to edit, and rows are
  never reordered.
- `panes`, since the columns have to stack in a small window, and `shortcuts`, since the only keys
  belong to the control that has the focus.
- `undo`, since the survey box has the browser's own, and a toast undoes a whole replacement.
