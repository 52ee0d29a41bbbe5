# Reviews

## 2027-01-09, of 6cf5c1c

Two bugs were found, both in reading the text. Everything below was seen in the built page, in
Chromium. In the inputs, ` / ` separates lines and `⇥` is a tab.

### Bugs

**1. A row whose distance is a spreadsheet's error can vanish, with no warning.**

- Input: `MD,Inc,Azi / 0,0,0 / 300,10,45 / #SPILL!,30,45 / 900,20,45`.
- Right answer: line 4 is named, the path stops above it and downloads wait, as they do for `#REF!`.
  README.md says that a spreadsheet's error doesn't begin a comment, and SPEC.md that offending rows
  are named.
- What it did: it left line 4 out, named nothing, and let both files be downloaded. The well ends
  877.30 deep with an offset of 181.21. With the lost distance of 600, those are 850.51 and 254.82.
- The same happens with Excel's `#CALC!`, Google Sheets' `#ERROR!`, and German Excel's `#NV` and
  `#WERT!`. So it does with the `######` of a column that's too narrow: `MD⇥Inc⇥Azi / 0⇥0⇥0 /
  900⇥10⇥45 / ######⇥12⇥45 / ######⇥14⇥45` passes for a whole well of 900 m.

**2. A header that names all three columns is overruled if its cells have line breaks, or it has a
stray tab.** Tilt and direction are then swapped.

- Input: open or paste this CSV, which is how a spreadsheet writes titles with the unit on a second
  line of the cell. It's the same with tabs for the commas.

      "MD
      (m)","Azimuth
      (deg)","Inclination
      (deg)"
      0,0,0
      1000,45,10
      2000,45,20

- Right answer: the well ends 1,959.63 deep with an offset of 345.54, as it does under `MD,Azi,Inc`,
  or else the header is refused. README.md says that a header which names at least two columns is
  obeyed or refused, and never overruled. All three of these titles are in its list.
- What it did: it read the azimuth as the tilt. The well ends 1,608.32 deep with an offset of 1,077.30,
  no line is named, there's no finding, and it downloads. The only sign is the small grey note that the
  page can't tell the columns.
- Over the rows `0 0 0 / 1000 45 10 / 2000 45 20`, these one-line headers give the same wrong well:
  `MD Azi Inc⇥`, `⇥MD  Azi  Inc`, `MD Azi Inc Tool, run` and `MD (m; RKB)   Azi   Inc`. So does
  `MD Azi Inc` with non-breaking spaces.

### For the owner to decide

README.md allows these or is silent on them, but each could hurt a user. No line is named in any of
the first five, and downloads are allowed.

1. **A survey in feet can be taken for metres, and then converted again.** With the page in metres,
   open `MD,Inc,Azi / (ft),(deg),(deg) / 0,0,0 / 1000,0,0`. It stays in metres with no warning, and
   Stations in feet gives that 1,000 ft well a depth of 3280.84. `MD (ftKB),Inc,Azi` and
   `MD (ft),Angle,Azi` do the same. Pasting `MD (ft),Inc,Azi` does get a warning, but that file can
   still be downloaded. Should a unit count anywhere in the header, and should downloads wait?
2. **A title for something else can win a column.** The grey note gives the columns' numbers.
   - `MD,Inc,True Azimuth,TVD,Closure,Direction` reads the closure's direction as the hole's.
   - `Depth,Angle,Direction,TVD,Deviation` reads a sideways distance as the tilt.
   - `Depth,Inc,Azi,Measured Dip` reads the dip as the distance.
   - `Vertical⇥Measured / Depth⇥Depth⇥Inc⇥Azi` reads the vertical depth as the distance.
3. **A header can be out of step with its rows.** Over `0⇥0⇥0⇥0 / 100⇥2⇥45⇥99.9 / 200⇥4⇥45⇥199.8`,
   `MD⇥⇥Inc⇥Azi⇥TVD` ends 169.62 deep, and not 199.84. `#⇥MD⇥Inc⇥Azi⇥TVD` shifts every column. Both
   show sharp bends. And `# MD Azi Inc` is passed over if the first row is `0 0 0 tie-in`, which gives
   bug 2's wrong well.
4. **A blank cell can still shift a spaced row,** if the first row is short too, as where a report has
   no dogleg at 0. In `MD Inc Azi TVD DLS / 0 0 0 0 / 100 2 45 99.9 0.6 / 200 4 199.8 0.6`, line 4 gets
   its true depth as a direction, and no finding.
5. **A cut number can still be missed.** `0,0, 0,0, 0,0 / 300,5, 10,2, 45,0` gives a tilt of 5 and a
   direction of 10. `MD,Inc,Azi,TVD / 0,0,0,0 / 300,1,5,45,` gives 1 and 5. A file that ends partway
   through a direction, as in `MD,Inc,Azi,TVD / 0,0,0,0 / 300,10,145,298.5 / 600,10,14`, is read as whole.
6. **A large stations' file doesn't open again.** A survey of 15,000 rows is 267 KB. With coordinates,
   an elevation and a correction, its `stations-ft.csv` is 1.39 MB, and Open refuses it. The ticket
   asked that it open again within the limits on what can be typed.
7. **Pasting another well over the rows keeps the last well's inflows and location,** so its north
   correction is applied to the new one. They do still show in their panels.

Choosing an example in a second tab also replaces the one well that's kept between visits, with no Undo
once the first tab is closed. The owner has already settled that only one is kept.

### What was tried, and held

- All four downloads of 913 generated wells, against a separate model of minimum curvature. They had
  both units, up to six decimals, crowded rows, vertical and climbing holes, inflows, and every part of
  the location. Each length and dogleg was within its bound, each file kept the rule about depth and
  elevation, and each converted stations' file read back with no row named.
- The findings of 2,429 generated wells, with and without a correction, against README.md's rule.
- About 3,500 random edits, clicks, tie-ins and Undos, with no panic.
- About 40 unusual headers and rows, a survey pasted twice, and empty, dropped and UTF-16 files.
- Undo and undoing it, opening a file twice, reloads, two tabs, and inflows' names with quotes or
  formulas in them.
- Files near 1 MB. Each opened within 3 s. At 50,000 rows a keystroke takes about 1.3 s, and a
  converted download about 1.5 s.

## 2027-01-09, a second review, of 771fea8

This one looked where the first didn't: the explanations and drawings, real keystrokes and drops, and
rows with text among their numbers. It found three more bugs. All were seen in the built page, in
Chromium. The code is as it was for the first review, so its two bugs are still open.

### Bugs

**1. In a spaced table, a cell of two words shifts the rest of its row, and nothing is named.**

- Input: paste this. No cell is blank, and every column lines up under its title.

      MD    Tool     Inc   Azi   TVD
      0     Gyro     0     0     0
      1000  Gyro 2   30    45    954.9
      2000  Gyro 2   30    45    1821.0

- Right answer: the well ends 1,820.96 deep with an offset of 755.87, as it does with commas between
  the cells, or else lines 3 and 4 are named. README.md says that spaces may separate the cells, and
  that a header picks its columns out of a wider table. The shifts that it says are missed come from
  blank cells and cut numbers, and this table has neither.
- What it did: it read the 2 of `Gyro 2` as the tilt, and the tilt as the direction. The well ends
  1,999.19 deep with an offset of 52.35. There's no warning or finding, and it downloads.
- The second word needn't be a number. In `MD  Tool  CL  Inc  Azi / 0  MWD  0  0  0 /
  30  MWD  30  2  45 / 60  Drop gyro  30  4  45`, line 4 gets a tilt of 30 and a direction of 4. It's
  shown as a sharp bend, and it downloads.

**2. After another survey is opened, Ctrl+Z adds rows of the last well to it.**

- Input: press New survey, and paste `0,0,0 / 500,10,45 / 1000,20,45 / 1500,30,45`. Delete the last row
  with Shift+Home and Backspace. Open a file of `MD,Inc,Azi / 0,0,0 / 300,5,100 / 600,15,100 /
  900,25,100`, which ends with a line break. Press Ctrl+Z, as someone would who'd opened the wrong file.
- Right answer: either the last well comes back, or the opened one stays as it is, ending 876.24 deep
  with an offset of 167.59. Undoing should never give a mixture of two wells.
- What it did: it added the other well's deleted row, `1500,30,45`, to the end of the opened one. That
  now ends 1,416.56 deep with an offset of 403.66. There's no warning or finding, it downloads, and it's
  still there after a reload. The survey box needn't be clicked first.
- A dropped file and an example get the row in the same way. If the last edit was a paste over the
  whole box, all of the text that it replaced is added. So pasting over the first example, opening a
  file and pressing Ctrl+Z adds the invented well to the file's. Rows are named in that case.

**3. A Download menu that's already open still saves a well that needs fixing.** This one is minor,
since the page does show its red warning.

- Input: with a good survey, open the Download menu. Drop a file of `0 0 0 / 300 10 45 / 200 20 45 /
  900 30 45` on the page, and press Stations as CSV in the menu, which has stayed open.
- Right answer: nothing is saved. README.md says that downloads wait until every bad row is fixed.
- What it did: it saved a `stations.csv` that ends at 300, with nothing in it to say that it's only the
  top of the well. If the dropped file's header is refused, it saves a file of just the titles.

### For the owner to decide

No line is named in any of these, and downloads are allowed.

1. **A stations' file opens again as a different well,** if it had a correction or a tie-in, since Open
   clears the location. `0 0 0 / 1000 30 0 / 2000 30 0` with a correction of 15 ends 195.63 east. Its
   own file opens with it ending 0.00 east, though the file has a `Corrected azimuth` column. A tie-in is
   lost too, with no warning if it's within 100 m. Should Open restore these, or say that it hasn't?
2. **A title that says its angle is of another kind is ignored.** In `MD (m),Inc (rad),Azi (rad) / 0,0,0 /
   1000,0.5236,1.5708 / 2000,0.5236,1.5708`, the offset is 13.71, and not about 756. `Inc (gon)` is read
   as degrees too, and `Inclination from horizontal` as the tilt from vertical. So is `Dip`, with the
   grey note. In `300 10 45 SW` the quadrant is taken for a remark, so the well heads north-east.
3. **A good row is dropped if its first cell begins with `#`.** `Note,MD,Inc,Azi / KB,0,0,0 /
   #1 feed zone,300,30,45 / ,600,20,45` ends 587.89 deep, and not 558.03. Should the page say how many
   lines it took for comments? That would also give a sign of the first review's bug 1.
4. **A first row with two bad cells can be taken for a header,** and so left out. `3O,l.5,45` is, as a
   scan might give it, and so is `300 m⇥10 deg⇥45 deg`. Only the grey note says so.
5. **An example can leave things behind in a person's own well.** If its rows are deleted and others
   typed or dragged in, its invented inflows stay, and are downloaded with positions in the new well.
   After the example in feet, New survey stays in feet, and so does Open if the file names no unit.
6. **Removing an inflow has no Undo.**

### What was tried, and held

- The explanations of 3,785 stations, 316 suspects and 1,258 inflows in 629 generated wells, against a
  separate model. The wells had both units, climbing holes, turns across north and every part of the
  location. Depths, offsets, bearings, bends, radii, turns, what the neighbours suggest, and how far
  the well or an inflow would move without a suspect all matched.
- For each of those points, the ring in both drawings, read against the axes' labels at three zooms.
- About 50 more texts, including Petrel's layout, dates, quoted remarks, null values, and old line
  endings and encodings.
- Six replacements in a row, each of which kept its own Undo. Ctrl+Z within one survey. Restarting the
  browser, and going Back.
- A list of 299 bad rows, all of which could be scrolled to. A held arrow key, and a phone's layout.
- A noisy survey of 5,000 rows with 258 suspects, and a well with 300 inflows. Each click or key that
  was timed took under 0.2 s.
