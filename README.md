# plat

Splits a tract of land into irregular parcels by cellular noise, and draws an SVG survey plat with each parcel's number and each line's bearing and length. The areas are whole numbers, and add up exactly to the tract's.

Build it with `stet build`, which writes tmp/main. Then:

    tmp/main examples/ranch.txt -o tmp/plat.svg
    tmp/main examples/ranch.txt -o tmp/plat.svg --density 12 --seed 7 --min-area 400
    printf '0 0\n12 0\n12 9\n0 9\n' | tmp/main - --density 400 --stepped --courses

The area table is printed, and is on the plat too. An outline has one corner on each line, in order, as `x y` or `x, y`, and `#` begins a comment. x runs east and y runs north. Each side has to follow a grid line, and the outline can't touch itself.

| Option | |
|-|-|
| `-o FILE` | Where to save the plat. Without it, only the table is printed. |
| `--density N` | About how many parcels to make in 10,000 square units (5). |
| `--seed N` | Each seed gives a different subdivision (1). |
| `--min-area N` | Anything smaller is merged into a neighbour (a third of 10,000 / density). |
| `--stepped` | Draw boundaries along the edges of the squares. |
| `--courses` | Also print each parcel's corners, bearings and lengths. |

Unless you ask for `--stepped`, the staircase between two parcels becomes a few straight lines. They end on grid points, stay within 2 units of the steps, and are bent so that neither parcel gains or loses any area. A line that has no room for its bearing and length is listed in the plat's line table, under a tag such as L7.

A tract of 10,000 by 10,000 units, with 50,000 parcels, takes about 20 seconds and 800 MB.

## How sure it is
**Proved**
- Each of the tract's squares is in exactly one parcel, and no other square is. A parcel's area is its count of squares, and the areas add up to the count for the tract.
- A parcel's squares are connected, side to side.
- Parcels are numbered in the reading order of their first squares.
- Straightening a stretch of boundary keeps its ends and its shoelace sum, so it changes no area.

**Checked on every run,** which stops before it writes anything if one fails
- The count of the tract's squares equals its outline's shoelace area.
- Each boundary closes, and its shoelace area equals its parcel's count of squares.
- Every parcel is at least the minimum area.

**Only tested**
- Reading the outline, finding which squares are inside it, and which cell each is in.
- Which neighbour a sliver joins.
- That a boundary goes around its own parcel's squares, that neighbours share their lines, and that no two lines cross.
- Bearings, lengths, the tables and the drawing, and that a rerun gives the same plat.
