# Reviews

## 2027-01-07, after `--split` (1fa13ea)
**No bug found.**

### What I tried
- About 14,000 random tracts, with and without roads, some at the ends of the coordinates, and 145,000 splits of them, of which 27,000 were made. A checker of my own agreed on each refusal, each parcel's squares, area, frontage and number, and the bearings and lengths. Each cut was one straight line, neighbours shared their lines, no lines crossed, and boundaries that no cut met were unchanged. Each number was inside its parcel on the plat.
- 400 plats of the ranch, where the bearings and lengths on the plat were just those of `--courses` and the road's ends. I looked at two rendered plats.
- Odd values for `--split` and the other options. Outlines that were cut short, given twice or had CRLF. Saving through links, to pipes and devices, over the outline, and after a refused split. Piping the program into itself.
- Combs, long strips, a diagonal road, a grid of 398 streets and a single short road. None took over 6 seconds. 10,000 square with a split took 20 seconds and 1.2 GB, as README.md says, and 15,000 square took 34 seconds. I didn't run the largest tract, or run out of memory.

### For the owner to decide
I don't count these as bugs, since README.md or NOTES.md gives the first four, and nothing rules out the last. The tract is 40 acres in feet: `0 0`, `1320 0`, `1320 1320`, `0 1320`. The roads are `-100 -60 1500 0`, `630 0 690 1320` and `0 630 1320 690`.

1. **Some large lots can't be split at all.** With the roads and `--density 0.23 --min-frontage 100`, parcel 4 is 2.1 acres and has 129 of frontage. Each part needs 100, so no line will do. Lowering the minimum to 60 redraws other lots, and turns 23 parcels into 25. Should a split be let off the minimums, or have its own? This is the open question in NOTES.md.
2. **A cut can redraw a neighbour's lines that it doesn't meet,** if they're on the same boundary as one that it does. On that plat, `--split 1:y=1200` meets parcel 3 at (10, 1200). That parcel's next line, from (36, 1172) to (79, 1128), is redrawn too, with other corners and bearings. No area changes. The ticket only mentions "a straightened line that it meets". Is that close enough?
3. **A thin part can't be seen on the plat.** With no roads, `--density 0.000001 --min-area 1 --split 1:x=5` cuts off a strip 5 wide. The heavy outline hides it and its number, though the tables have it. Should such a number go beside its parcel?
4. **With `--stepped`, most tags can be left off the map.** With no roads, `--density 0.23 --stepped` has 11,923 lines in the line table, and 2,587 of them are tagged on the map. Without `--stepped`, it's 128 of 129. Should the sheet grow for them?
5. **The plat doesn't record its splits.** Its heading gives the density, seed and minimums, but a rerun with those gives the parcels before any cut, with other numbers. Should the heading list the splits?
