# Well Survey Reader

This web page shows a geothermal geologist where a well really goes. You paste a drilling survey, which
is a list of distances along the well, each with the hole's tilt from vertical and its compass
direction. The page joins those readings with smooth arcs, by the minimum curvature method, and draws
the well from above and from the side. It explains each station, singles out readings that make
suspicious kinks, and finds where each hot water inflow is. It has no server, so your survey stays in
your browser.

## Try it

The page is written in Stet, whose pages are experimental, and it has only been tried in Chromium.

1. Run `stet run --watch` in this folder, and open http://127.0.0.1:8080. The page starts with one of
   its three invented examples.
2. Press **New survey**, and paste this into the survey box.

   ```
   MD (m),Inc,Azi
   0,0,0
   300,10,45
   330,11,45
   360,21,45
   390,13,45
   420,14,45
   ```

3. Look at the last row of the table. The well ends 414.61 m deep, with a sideways offset of 55.61 m.
4. Look at line 5, which the page has selected as the only suspect reading. Its neighbours suggest a
   tilt of 12.0° and a direction of 45.0°. It stays in the calculation, and without it the path would
   end 4.7 m away.
5. Under **Hot water inflows**, type `400` and press **Add**. The inflow is listed with “True depth
   395.2 m, 36.0 m north and 36.0 m east”.

Select any station in the table, a drawing or the chart of bends to have it explained. The arrow keys
step along the table and the chart. The **+** buttons zoom in on the selection. A pinch zooms too, as
does the wheel with Ctrl or Command held, and a zoomed drawing can be dragged. **Location** puts the
well on the map, and **Download** saves the stations or the inflows as CSV.

## What is proved, and what is only tested

These are proved for every survey, starting from its cells and titles as the page has read them:

- A row that's unreadable or out of order is named, and the path stops above it, unless the header is
  refused and no row is read at all.
- A header line with two or three known titles is obeyed or refused, unless it's a caption or a comment.
- Every reading becomes a station unchanged, however suspect it is, and the arcs join up.
- A reading is called suspect exactly when it meets the rule for that.
- A turn from 359° to 1° is two degrees.
- A north correction changes no depth, bend or finding.

That depth never grows by more than the distance drilled is checked on every call within one arc, and
is proved from there for the whole well.

These are only tested:

- Reading the text is only tested, which means splitting a line, reading a number and recognising a
  title or a unit. A misread text can give a wrong well with no line named, so
  [check the page's note on what it read](#what-can-be-misread).
- The trigonometry is only tested, so no position or sharpness of bend is proved to be right. Nothing has
  been compared with commercial survey software.
- Passing the right figures to the calculations is only tested, and so is showing, drawing or
  downloading their answers.

The rest of this file is for looking things up.

## Rules that must always hold

The three gaps just above apply to each of these. “Checked on every call” means that a figure which
broke the rule would stop the calculation, and not be shown. That no survey trips such a check is only
tested.

1. **Distances strictly increase, and offending rows are named without being reordered.** Unless the
   header is refused, it's proved that a row is named exactly when it can't be read, or is no further
   along than the last one that could, and that each is named once, in order. The stations are proved to
   be the rows above the first that's named, in their order. The reason that's given is only tested.
2. **A turn from 359° to 1° is two degrees.** Every turn is proved to go the short way round. That the
   arcs and their sharpness agree is only tested.
3. **Neither true depth nor elevation changes by more than the distance drilled,** from the wellhead or
   between any two points, downloads included. Within one arc that's checked on every call. From there
   it's proved for depth, from the wellhead to any point and between a station and any other station or
   inflow. A file's rounding is proved to keep it too, for both depth and elevation. Choosing when a
   plain file is rounded, and putting its inflows in order, are only tested. Figures that are rounded
   separately can seem to break it: by one in the last place on the page, and between the stations' and
   the inflows' files by 0.005, or by 0.03 if they're converted.
4. **Suspect readings stay in the calculation.** It's proved that every reading becomes a station with
   its values unchanged, and that a path for comparison lacks just the lines that it's told to.
5. **A header that names at least two of the three columns is obeyed or refused, and never overruled.**
   That's proved for each line in which the page recognises two or three titles, unless it takes that
   line for a caption or a comment.
6. **A short or long row that's separated by spaces never becomes a station.** That's proved for the
   count under [Rows](#rows), which doesn't catch every shifted cell.
7. **No file is saved while a row, the header, the unit or the location needs fixing.** It's proved that
   the page has one way to save a file, which saves nothing if it's given such a well. That it's given
   the open well, and that it does save a good one, are only tested.
8. **A north correction never changes a true depth, a bend or a finding.** That's proved for every
   station, and for every inflow's depth.
9. **The wellhead's coordinates and elevation change no other figure.** This is only tested.
10. **No position is given for hole above a tie-in that's in use.** This is proved.
11. **A download in the other unit changes nothing in the open well, and a plain download converts
    nothing.** This is only tested.
12. **Undoing never gives a mixture of two wells.** This is only tested, in Chromium.

## Pasting a survey

Paste the text, or open or drop a text file of up to 1 MB, which is 1,000,000 bytes. A file that isn't
UTF-8 is read as Latin-1, and one in UTF-16 is refused. Tabs, commas, semicolons or spaces may separate
the cells, and a no-break space counts as a space. At 50,000 rows, each keystroke takes a second or so.

### Rows

- **Numbers.** Distances run from 0 to 100,000, tilts to 180° and directions to 360°, and each is kept
  to six decimals. A decimal comma is read, but a distance such as `1,250` is refused, since it could
  mean two things. A vertical row may leave out its direction, and a remark may follow the numbers.
- **A bad row ends the path.** Every bad row is named, and the well is drawn down to the row above the
  first. One that's out of order is named along with the row above, since either could be wrong. A line
  that opens with two numbers, or with three words that begin with digits, is a row even if it can't be
  read.
- **Rows that are separated by spaces have to match the first row,** since a blank cell or a cell of two
  words shifts the rest. The page counts the numbers and dashes that come straight after the last of the
  three columns. A row with fewer than the first is *short*, so put `-` in each empty cell. A row with
  more is *long*, so join the cell's words, or use tabs or commas. Long rows are allowed if the three
  columns are the table's first three. A good row is named too if its count differs, as when it leaves
  off its last columns.
- **A number after the last column is named,** since a comma or a space may have cut one in two. That
  goes for a table of three columns, and for a wider one with a header and commas. If commas separate a
  header that names all three columns, give every column of numbers a title, or even the first row is
  named.
- **To write a comment, begin the line with `#` and a space.** A `#` before a digit, a tab, a comma, a
  semicolon or nothing also opens one. Any other line that begins with `#` may be a spreadsheet's error,
  such as `#SPILL!` or `######`, so it's named, and never counts as the first row. Above the first row,
  that only happens if it has two numbers or more. `#N/A`, `#REF!`, `#VALUE!`, `#DIV/0!`, `#NAME?`,
  `#NUM!` and `#NULL!` are cells like any other. A header may have a `#` too, as its own rules say below.

### Headers

The lines of text above the first row are its header. The surest header is one line with `MD`, `Inc` and
`Azi` over those columns and a title over each of the others, separated just as the rows are. A header
that's refused is named, with what to change, and no row is read or blamed until it's fixed.

A title is known by its first word, in upper or lower case, as in `MD (ft)` or `Tilt from vertical`.

| Column | Best titles | Otherwise | Never one that also has |
|-|-|-|-|
| Distance | MD, Measured | Distance, Depth, Dept | TVD, TVDSS, Vertical, Temp, Temperature or Pressure |
| Tilt | Inc, Incl, Inclination, Tilt, Drift, Dev, Devi, Deviation | | a name for the direction |
| Direction | Az, Azi, Azm, Azim, Azimuth, Direction, Dir, Bearing | True or Grid, and then one of those | |

- **If a line names all three columns,** they're read from there. Any other line that names two or three
  has to agree with it. A caption is let off, which is a line that names only two and hasn't a title for
  each cell of the first row.
- **If no line names all three,** the first three columns are read as distance, tilt and direction, with
  a note. But a line that names two, and puts either somewhere else, is refused.
- **If two titles tie for a column, retitle the unwanted one `Other`.** Until you do, a line that names
  all three is refused, and no other is blamed for disagreeing with it. Titles that differ only in case,
  spacing, brackets, full stops, commas or underscores don't tie, and the first is read.
- **With tabs, commas or semicolons, each cell is a title.** A cell such as `(m)` is only joined to the
  one before if that gives as many titles as the first row has cells.
- **With spaces, put two or more between titles, and one within them.** Those gaps are used if they give
  a title for each cell of the first row, and over spaced rows even a title such as `MD, m` can have a
  comma. Otherwise each word is a title, apart from `Measured Depth` and a word in brackets. A line that
  names all three is then refused if it has too many or too few titles. It's let off if the three are its
  first three, and its later words then don't tie with them.
- **A count that's right by chance is caught in two cases.** `MD Azi  Inc  Tool` is read by its words,
  since one of its first two titles opens with the names of two columns. `MD Grid Azimuth Angle` over
  three cells is refused, as it is with True, Closure, `m` or `ft` for its second word.
- **Separate all of a header's titles in the same way.** A stray tab, comma or semicolon at either end
  of a spaced header is passed over. With one among its titles, a line that names all three is obeyed if
  they're its first three, and is otherwise refused. Over three cells, it's enough that they're in the
  usual order.
- **If a sentence above the rows is refused, remove it.** Its comma can pass for a stray, as in
  `Depth from rig floor, tilt from vertical`. If it names only two columns, it's enough to add a full
  header, or to make it a comment.
- **A header may be behind a `#`,** as in `# MD Azi Inc`. It's used if it names all three columns, has a
  title for each cell of the first row, and no other kind of line names all three.
- **A `#` may be a column's title,** as in `#,MD,Inc,Azi`, if a tab, comma or semicolon follows it and
  the line names two columns or more.
- **A line break inside a quoted title is a space,** and the lines keep their numbers. A quote joins no
  lines unless it's closed above the first row, at the end of a word. Nor does it if one line of what it
  quotes is a header by itself. If a piece of a title is named as a row, put the title on one line.

### The unit

**Metres** and **Feet** relabel the numbers, and convert none. To be safe, give the unit in the
distance's title, as in `MD (ft)`. Open then uses it. While the page's unit differs from it, a warning
offers to change that, and downloads wait.

- The units are ft, feet, usft, m, metres and meters. `ft` and `m` also count with KB, RKB, RT, DF, GL
  or MD joined on.
- The page looks in the lines that name the most columns. If no title is known for the distance, it looks
  in the first column's, and if none is known at all, the unit needs brackets.
- Failing that, it looks just below that title, in a line of units. The cell has to have no digit, and
  either open with a bracket or hold only a unit, one of those datums or `Depth`. In a spaced line that
  lacks some cells, it's the word that lines up under the title.
- A unit anywhere else is missed, and the page's is used with no warning. That goes for one on the rows,
  for `ftBRT`, and for `MD ft` where each word is a title. It goes for a comment, unless that's the header
  or the line of units under one that is. It also goes for a caption, which here is a line that names
  fewer than two columns and has a number for a cell, a digit in the distance's title, or neither three
  titles nor a known one for the distance.

### What can be misread

In these cases the page names no line, and may draw and download a wrong well. The grey note under the
survey box says which lines were taken for a header and which columns were read, so check it.

- **A title for something else can win a column,** if it's the better title or the first of two that
  don't tie. `MD (plan)` and `Measured Dip` beat `Depth`, a closure's `Direction` beats `True Azimuth`,
  and a sideways `Deviation` beats the unknown `Angle`. Under `Vertical` and `Measured` on the line above,
  the first of two titles `Depth` is read. Retitle the unwanted column `Other`.
- **Titles that the page can't tell apart get the first three columns read.** That happens with
  `MD  TVD Inc  Azi  Tool` over four cells, with `MD|Azi|Inc`, and where strays cut a header into three
  titles or more over rows that have that same separator.
- **A header behind a `#` is passed over** if one of its three titles isn't known, or if a remark, a blank
  or a cut number gives the first row another number of cells.
- **A header can be out of step with its rows.** An extra tab between two titles shifts the columns after
  it, and so does a title `#` that the rows have no cell for.
- **A row can be left out.** It's taken for a comment if its first cell is a lone `#` or begins like
  `#1 feed zone`, or if it's above the first row and is like `#NV,#NV,#NV`. A first row with two bad
  cells, such as `3O,l.5,45` or `300 m`, `10 deg` and `45 deg` between tabs, can be taken for a header.
- **A spaced row can be shifted and still match the first.** A blank is missed if the first row has as
  many blanks, as where it has no dogleg, or if no number follows its three columns. Two words are missed
  in the first row, if the titles still match its cells, and can be in a cell such as `Run 2 of 3`.
  Either is missed where a blank, a cell of two words or a remark's number makes up the count.
- **A number that's cut in two can be missed** if it pushes only a blank or a remark past the last
  column. It's also missed if the first row is as wide, unless the header is plainly three cells, or
  has commas as the rows do.
- **A file that ends partway through a direction is read as whole,** so a last `145` may be read as `14`.
- **Angles are always degrees, with tilt from vertical,** even under `Inc (rad)`, `Inc (gon)`, `Dip` or
  `Inclination from horizontal`. A quadrant, as in `300 10 45 SW`, is taken for a remark.

## The path and its findings

- **The well starts straight down** at distance 0, unless a row at 0 or a tie-in says otherwise. Depths
  are from distance 0. An exact reversal fits a half circle in any plane, so the page turns it to the
  right, and says so.
- **A bend is sharp** if it's over the limit, which starts at 5° per 30 m, or per 100 ft.
- **A reading is suspect** if all three of these hold:
  - An arc into or out of it is sharp.
  - Joining its neighbours directly takes away at least a third of the bending, so the hole went out and
    came back.
  - That new arc and the ones on either side are within the limit, or at most a third as sharp as the
    kink.
- **A wrong reading needn't be suspect.** A run of bad readings and a bad last reading show as sharp
  bends, as a real corner does. So does the 17 in a steady curve of tilts 4, 8, 17, 16, 20.
- **Two neighbours can both be suspect,** as in tilts 20, 17, 27, 24. Each one's explanation names the
  other, and says that perhaps only one is wrong.
- **The first eight suspects have buttons,** and so do the first eight sharp bends. The table has the rest.
- **An inflow has a position wherever the path reaches it,** so not beyond the last reading or above a
  tie-in.
- **Inflows' marks that would overlap become one,** such as `2–3`, until zooming parts them. Past three
  runs of numbers it gives a count. A tap on it selects the first, and the list selects any.

## Location

Its four parts are optional, and work alone or together. Their numbers are read as a distance is, but may
have a sign, including `−`, and commas for millions, as in `7,098,765.1`. A part that's half filled,
unreadable, out of range or refused is named with its first mistake. It isn't used, and the others are.

- **The wellhead's easting and northing** are each within ±100,000,000. A point's are those plus how far
  east and north it is, with no projection or scale factor.
- **The wellhead's elevation** above sea level is within ±100,000, and a point's is that less its true
  depth. The table gains a column for it, and the side view marks sea level where that's in sight. Both
  of these parts show in the explanations and the list of inflows, but offsets and the drawings' axes are
  measured from the wellhead.
- **A north correction,** from −180° to 180° with east positive, is added to every direction, giving one
  from 0° to under 360°. Positions, bearings, drawings and “across north” use that. The table's Direction
  and what a suspect's neighbours suggest are uncorrected, and a station's explanation gives both.
- **A tie-in** gives the first row's distance, true depth, north and east, from an earlier survey. The
  path and every comparison start there, and the correction doesn't move it. Its row has no bend and no
  finding, and a dashed violet line joins it to the wellhead. With none in use, a first row beyond 100 m,
  or 300 ft, gets a warning.
- **A tie-in is refused** if its distance is 0 or isn't the first row's, or if no row has been read. So is
  one whose true depth, up or down, is more than its distance, or whose straight line from the wellhead
  is over 1 longer than its distance.

## Downloads

The plain files are `stations.csv` and `inflows.csv`. The stations' first three columns are the survey as
it was pasted. For the parts of a location that are in use, the files add `Corrected azimuth (deg)`, for
stations only, and then `Easting`, `Northing` and `Elevation`. A correction of 0 is in use, and a vertical
row's azimuth is corrected like any other. Depths are in hundredths if all of a file's distances are, and
in full otherwise. Elevations are in hundredths only if the wellhead's is too.

Items such as **Stations in feet** save the same files in the other unit, with `-ft` or `-m` in their
names.

- **A foot is exactly 0.3048 m.** Some map grids use the US survey foot, which is two parts in a million
  longer, so on those a northing of 7,000,000 m would be out by 46 ft.
- **Every length is converted,** to two decimals and within 0.01, even past the limits on what can be
  typed. A depth or an elevation is rounded the other way where the nearest hundredths would change by
  more than the distances do. The wellhead's elevation counts as its nearest hundredth.
- **Stations that would share a hundredth get the fewest decimals that tell them apart,** and their depths
  and elevations may get more too. Where six won't do, the second is put a millionth further on, but never
  past half a hundredth. Inflows always have two decimals, so two may be written at one distance.
- **The dogleg is per 30 m or per 100 ft,** for the file's unit. Findings are the page's, so a dogleg can
  be over the limit and have none.

**A stations' file opens again,** in its own unit, but without its location. So type any north correction
or tie-in in again, or the well takes another path. It won't open if it's over 1 MB, which 15,000 rows
with a location can be. Rows are named if a distance has passed 100,000, or after a run of some 7,000 rows
that were each a millionth of a foot from the last.

## Keeping and replacing a well

- **Each tab keeps its own well,** with its inflows and location, even through a reload. A well that was
  saved without a location opens with none. Only the one that was changed last is kept between visits, and
  a new tab opens that. So choosing an example in a second tab replaces it, for good once the first tab is
  closed.
- **Open, a dropped file, an example and New survey replace the whole well,** and the Undo button brings
  it back for 20 seconds. New survey keeps the unit, even an example's, and so does a file that names none.
- **Pasting over the rows is only an edit,** so the last well's location and your own inflows apply to the
  new rows. It drops an example's invented inflows, but typing or dragging rows in doesn't.
- **The undo and redo keys reach back only to when the well was last replaced,** in any field. Removing
  an inflow can't be undone.

## The other proofs and tests

- **Lines.** It's proved that each is a row or is reported as a header, unless it's blank or the rule
  about `#` makes it a comment. One that this rule says to name is never a station. No header is below
  the first row, or has two numbers and no opening `#`.
- **Headers.** It's proved that a column goes to the first of its best titles, and that ties, spaced
  headers and headers behind a `#` are trusted only as “Headers” says. A header with its columns in the
  usual places is refused only for a tie, and a refusal names a header line. Which titles are best or the
  same, noticing a tie in each column, and strays are only tested.
- **Quoted titles.** It's proved that joining their lines blanks none in silence, and changes none from a
  given line on. That this line is the first row is only tested.
- **Arcs.** It's proved that the first begins at the tie-in or the wellhead, that each other begins where
  the one above ends, and that no station's depth is trimmed to fit.
- **Findings.** It's proved which readings are suspect and which bends are sharp, that no bend over the
  limit goes unflagged, and that a well without one has no findings. A suspect is proved to have at most
  one suspect neighbour, which is found.
- **Inflows.** It's proved that each has a position exactly when the path reaches it, on the arc that
  spans its distance. That its depth is moved by at most a millionth, and one more in a file, is checked
  on every call.
- **Marks.** It's proved that no two marks' numbers touch, that marks are only joined where they'd be too
  close, and that each inflow which the path reaches is in just one, with a tip at its position. A mark's
  label, width and place are only tested.
- **Location.** It's proved that each part that's filled in is accepted or given a mistake, that a
  half-filled one is never accepted, and that a corrected direction is the sum. Accepting a good part,
  turning the well, and the figures on the map are only tested.
- **Tie-ins.** It's proved that one is accepted exactly when it meets its rules, that its row is at its
  true depth and has no finding, and that a comparison has the same tie-in and correction. Its north and
  east, judging the rows below it, and the reason for a refusal are only tested.
- **Conversion.** It's proved that a distance is converted exactly and rounded by at most 0.005, and a
  depth or an elevation by under 0.01, to hundredths if all the distances are. A station's distance is its
  nearest hundredth unless a neighbour would share that, and they still increase unless over 4,000 in a
  run average under a millionth apart. That the unrounded figures keep rule 3 is checked on every call.
  The rest of “Downloads” is only tested.

The trigonometry is tested against circles worked out by hand, against the drilling handbooks' formula on
generated wells, and by walking along arcs in small steps. The drawn line is tested to within a pixel of
the arcs, up to the greatest zoom. Page tests read back the figures, the drawings and the downloads.

## The code

    stet prove          # proves the claims
    stet test           # runs the tests, of which the page's need Chromium
    stet test --scripts # also runs test/wheel.py, which needs Python
    stet release        # writes the site to site/dist

It's all in site/src. well.stet and selection.stet have the state, and app.stet lays out the panels, each
of which has a file of its own. The files below have no vars or views.

| Files | Job |
|-|-|
| sheet | Reads the pasted text with the help of the next seven. sheet/rules says, apart from the code, what it has to be read as |
| cells | Splits a line into cells, and lists the separators |
| line | Says what kind of line each is, and has the rule about `#` |
| quotes | Joins the lines of a quoted title |
| columns | Ranks the titles for each of the three columns |
| header | Splits a line into titles |
| layout | Chooses the header line to obey, or refuses the header |
| header_unit | Finds the header's unit |
| typed_number | Reads a number from a row, an inflow or a location, and says what's wrong with it |
| reading, survey, unit | A row's numbers, the turn between directions, the rule about order, and the two units |
| location, placement, tie_in | A location as it's typed, the parts of it that are in use, and a tie-in's rules |
| heading, arc, path | Minimum curvature, and finding a point along the well |
| kinks | Suspect readings and sharp bends |
| plot, drops | Tracing and fitting a drawing, and placing the inflows' marks |
| explain, words | The page's sentences |
| report, figures, conversion | The CSV files' rows, the lengths in them, and rounding those in the other unit |
| download | When a file may be saved, and saving it |
| project, examples | What's kept between visits, and the three examples |

A rule's tests, including those that open the page, are in the .tests file that's named for its code.
shifted_rows.tests, storage.tests and undo.tests each have the tests of one subject. The helpers that
tests share are in helpers.tests for wells, pasting.tests for texts and browsing.tests for the page.

The page uses Stet's look, data table, code field, gestures, zoom rules and buttons, menus, toasts,
file button and icons. It leaves these parts:

- `Zoomable` itself, which magnifies a picture. The drawings are redrawn instead, so that their axes
  stay in sight and their labels keep their size.
- `DropZone`, which also takes pasted files. Cells that are copied from a spreadsheet can come with a
  picture of themselves, which mustn't be opened as the survey.
- The data table's `grid` and its sorting. The pasted text is the one place to edit, and rows are
  never reordered.
- `panes`, since the columns have to stack in a small window, and `shortcuts`, since the only keys
  belong to the control that has the focus.
- `undo`, since the survey box has the browser's own, and a toast undoes a whole replacement.
