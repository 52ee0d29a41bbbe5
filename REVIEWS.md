# Reviews

## 2027-01-09, of 6cf5c1c

Two bugs were found, both in reading the text. Everything below was seen in the built page, in
Chromium. In the inputs, ` / ` separates lines and `⇥` is a tab.

### Bugs

**1. A row whose distance is a spreadsheet's error can vanish, with no warning.**

- Input: `MD,Inc,Azi / 0,0,0 / 300,10,45 / #SPILL!,30,45 / 900,20,45`.
- Right answer: line 4 is named, the path stops above it and downloads wait, as they do for `#REF!`.
  README.md says that a spreadsheet's error doesn't begin a comment, and SPEC.md that offending rows
  are named.
- What it did: it left line 4 out, named nothing, and let both files be downloaded. The well ends
  877.30 deep with an offset of 181.21. With the lost distance of 600, those are 850.51 and 254.82.
- The same happens with Excel's `#CALC!`, Google Sheets' `#ERROR!`, and German Excel's `#NV` and
  `#WERT!`. So it does with the `######` of a column that's too narrow: `MD⇥Inc⇥Azi / 0⇥0⇥0 /
  900⇥10⇥45 / ######⇥12⇥45 / ######⇥14⇥45` passes for a whole well of 900 m.

**2. A header that names all three columns is overruled if its cells have line breaks, or it has a
stray tab.** Tilt and direction are then swapped.

- Input: open or paste this CSV, which is how a spreadsheet writes titles with the unit on a second
  line of the cell. It's the same with tabs for the commas.

      "MD
      (m)","Azimuth
      (deg)","Inclination
      (deg)"
      0,0,0
      1000,45,10
      2000,45,20

- Right answer: the well ends 1,959.63 deep with an offset of 345.54, as it does under `MD,Azi,Inc`,
  or else the header is refused. README.md says that a header which names at least two columns is
  obeyed or refused, and never overruled. All three of these titles are in its list.
- What it did: it read the azimuth as the tilt. The well ends 1,608.32 deep with an offset of 1,077.30,
  no line is named, there's no finding, and it downloads. The only sign is the small grey note that the
  page can't tell the columns.
- Over the rows `0 0 0 / 1000 45 10 / 2000 45 20`, these one-line headers give the same wrong well:
  `MD Azi Inc⇥`, `⇥MD  Azi  Inc`, `MD Azi Inc Tool, run` and `MD (m; RKB)   Azi   Inc`. So does
  `MD Azi Inc` with non-breaking spaces.

### For the owner to decide

README.md allows these or is silent on them, but each could hurt a user. No line is named in any of
the first five, and downloads are allowed.

1. **A survey in feet can be taken for metres, and then converted again.** With the page in metres,
   open `MD,Inc,Azi / (ft),(deg),(deg) / 0,0,0 / 1000,0,0`. It stays in metres with no warning, and
   Stations in feet gives that 1,000 ft well a depth of 3280.84. `MD (ftKB),Inc,Azi` and
   `MD (ft),Angle,Azi` do the same. Pasting `MD (ft),Inc,Azi` does get a warning, but that file can
   still be downloaded. Should a unit count anywhere in the header, and should downloads wait?
2. **A title for something else can win a column.** The grey note gives the columns' numbers.
   - `MD,Inc,True Azimuth,TVD,Closure,Direction` reads the closure's direction as the hole's.
   - `Depth,Angle,Direction,TVD,Deviation` reads a sideways distance as the tilt.
   - `Depth,Inc,Azi,Measured Dip` reads the dip as the distance.
   - `Vertical⇥Measured / Depth⇥Depth⇥Inc⇥Azi` reads the vertical depth as the distance.
3. **A header can be out of step with its rows.** Over `0⇥0⇥0⇥0 / 100⇥2⇥45⇥99.9 / 200⇥4⇥45⇥199.8`,
   `MD⇥⇥Inc⇥Azi⇥TVD` ends 169.62 deep, and not 199.84. `#⇥MD⇥Inc⇥Azi⇥TVD` shifts every column. Both
   show sharp bends. And `# MD Azi Inc` is passed over if the first row is `0 0 0 tie-in`, which gives
   bug 2's wrong well.
4. **A blank cell can still shift a spaced row,** if the first row is short too, as where a report has
   no dogleg at 0. In `MD Inc Azi TVD DLS / 0 0 0 0 / 100 2 45 99.9 0.6 / 200 4 199.8 0.6`, line 4 gets
   its true depth as a direction, and no finding.
5. **A cut number can still be missed.** `0,0, 0,0, 0,0 / 300,5, 10,2, 45,0` gives a tilt of 5 and a
   direction of 10. `MD,Inc,Azi,TVD / 0,0,0,0 / 300,1,5,45,` gives 1 and 5. A file that ends partway
   through a direction, as in `MD,Inc,Azi,TVD / 0,0,0,0 / 300,10,145,298.5 / 600,10,14`, is read as whole.
6. **A large stations' file doesn't open again.** A survey of 15,000 rows is 267 KB. With coordinates,
   an elevation and a correction, its `stations-ft.csv` is 1.39 MB, and Open refuses it. The ticket
   asked that it open again within the limits on what can be typed.
7. **Pasting another well over the rows keeps the last well's inflows and location,** so its north
   correction is applied to the new one. They do still show in their panels.

Choosing an example in a second tab also replaces the one well that's kept between visits, with no Undo
once the first tab is closed. The owner has already settled that only one is kept.

### What was tried, and held

- All four downloads of 913 generated wells, against a separate model of minimum curvature. They had
  both units, up to six decimals, crowded rows, vertical and climbing holes, inflows, and every part of
  the location. Each length and dogleg was within its bound, each file kept the rule about depth and
  elevation, and each converted stations' file read back with no row named.
- The findings of 2,429 generated wells, with and without a correction, against README.md's rule.
- About 3,500 random edits, clicks, tie-ins and Undos, with no panic.
- About 40 unusual headers and rows, a survey pasted twice, and empty, dropped and UTF-16 files.
- Undo and undoing it, opening a file twice, reloads, two tabs, and inflows' names with quotes or
  formulas in them.
- Files near 1 MB. Each opened within 3 s. At 50,000 rows a keystroke takes about 1.3 s, and a
  converted download about 1.5 s.
