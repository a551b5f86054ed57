# Reviews

## 2027-01-07, after `--split` (1fa13ea)
**No bug found.**

### What I tried
- About 14,000 random tracts, with and without roads, some at the ends of the coordinates, and 145,000 splits of them, of which 27,000 were made. A checker of my own agreed on each refusal, each parcel's squares, area, frontage and number, and the bearings and lengths. Each cut was one straight line, neighbours shared their lines, no lines crossed, and boundaries that no cut met were unchanged. Each number was inside its parcel on the plat.
- 400 plats of the ranch, where the bearings and lengths on the plat were just those of `--courses` and the road's ends. I looked at two rendered plats.
- Odd values for `--split` and the other options. Outlines that were cut short, given twice or had CRLF. Saving through links, to pipes and devices, over the outline, and after a refused split. Piping the program into itself.
- Combs, long strips, a diagonal road, a grid of 398 streets and a single short road. None took over 6 seconds. 10,000 square with a split took 20 seconds and 1.2 GB, as README.md says, and 15,000 square took 34 seconds. I didn't run the largest tract, or run out of memory.

### For the owner to decide
I don't count these as bugs, since README.md or NOTES.md gives the first four, and nothing rules out the last. The tract is 40 acres in feet: `0 0`, `1320 0`, `1320 1320`, `0 1320`. The roads are `-100 -60 1500 0`, `630 0 690 1320` and `0 630 1320 690`.

1. **Some large lots can't be split at all.** With the roads and `--density 0.23 --min-frontage 100`, parcel 4 is 2.1 acres and has 129 of frontage. Each part needs 100, so no line will do. Lowering the minimum to 60 redraws other lots, and turns 23 parcels into 25. Should a split be let off the minimums, or have its own? This is the open question in NOTES.md.
2. **A cut can redraw a neighbour's lines that it doesn't meet,** if they're on the same boundary as one that it does. On that plat, `--split 1:y=1200` meets parcel 3 at (10, 1200). That parcel's next line, from (36, 1172) to (79, 1128), is redrawn too, with other corners and bearings. No area changes. The ticket only mentions "a straightened line that it meets". Is that close enough?
3. **A thin part can't be seen on the plat.** With no roads, `--density 0.000001 --min-area 1 --split 1:x=5` cuts off a strip 5 wide. The heavy outline hides it and its number, though the tables have it. Should such a number go beside its parcel?
4. **With `--stepped`, most tags can be left off the map.** With no roads, `--density 0.23 --stepped` has 11,923 lines in the line table, and 2,587 of them are tagged on the map. Without `--stepped`, it's 128 of 129. Should the sheet grow for them?
5. **The plat doesn't record its splits.** Its heading gives the density, seed and minimums, but a rerun with those gives the parcels before any cut, with other numbers. Should the heading list the splits?

## 2027-01-07, a second look (11b90ec)
**One small bug, on the drawing alone.** The areas and tables were right in all that I tried.

### Bug: across a narrow road, a length is written along another parcel's line
**Input.** A square mile in feet: `0 0`, `5280 0`, `5280 5280`, `0 5280`. The roads file has one lane, 10 wide: `0 2640 5280 2650`. Run it with `--density 0.002 -o plat.svg`, and open the plat.

**The right answer.** Parcel 1, north of the lane, has a line of 2771.00 along it. Parcel 4, south of it, has one of 1753.00. A reader should be able to tell which is which, since rule 7 in NOTES.md puts each number and bearing at the line that it describes. With a lane 11 wide, the program does that, by tagging both lines.

**What it did.** The lane looks like a single line. Both `2771.00` and `1753.00` are written inside parcel 4, side by side, between the two corners of its north line. So that line seems to have two lengths, and one is over 1,000 too long. Parcel 2's `2509.00` is likewise inside parcel 5, beside its own `2499.00`. None of these lines is in the line table. A lane 5 wide does the same. `--courses` and the frontages are right.

### What I tried
- Merging, against a model of my own that follows NOTES.md and starts from the pieces that `--min-area 1` gives. It agreed on each parcel's squares and number, or on the refusal, for about 38,000 random tracts, with and without roads, and 3.6 million merges. None of them closed a ring around a parcel, so I didn't see that rule at work.
- 251 plats in Chromium, with the text measured as it's rendered. None ran off the sheet, and no tables, headings, tags or names overlapped. That leaves out overlaps with the bearings on the map. I looked at four plats.
- The largest square tract, 31,622 on a side, with a split and `-o`. It took 5 minutes on a busy machine, and about 12 GB. Its polygons' areas matched the table, and added up. One unit more is refused.
- Running out of memory, a limit on the file's size, and interrupting or killing a run. Each left the old plat as it was. Eight runs saving to one file at once left one whole plat.
- Slow cases: 2,100 seeds with long boundaries, strips up to 10,000,000 long, and a million cells merged into one parcel. None was slow. 10,000 square with one road took 34 seconds.
- Extreme densities and seeds, odd numbers and line ends in an outline, two outlines in one file, and an empty roads file.

### For the owner to decide
These follow the rules in README.md and NOTES.md. The tract is the 40 acres of the review above, unless it says otherwise.

1. **With one road, the lots are very uneven.** With only `-100 -60 9000 0` and the default options, the 881 parcels become 26, from 1,746 to 472,598 in area. Three of them hold two thirds of the land, and the largest has 67 of frontage. Nothing warns that the density wasn't met. Should the run say so?
2. **Most tags can be left off the map without `--stepped`, too.** README.md only warns of it with that option. On the square mile, with that road and `--min-frontage 200`, the line table has 3,865 lines, and 718 of them are tagged on the map. This widens item 4 above.
3. **The default frontage of 1 can leave a lot with no real way in.** With the three roads of the review above and `--density 0.23 --seed 5`, parcel 2 is over an acre and a half, and has 3 of frontage. Should the default grow with the size of the lots, as the minimum area does?
