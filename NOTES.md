# Notes

## Rules that must always hold
1. No land is lost or sold twice. Every square of the tract is in exactly one parcel or the road, and their areas add up to the tract's.
2. A parcel's boundary closes around its own land, and its shoelace area is the area in the table.
3. Every parcel is in one piece, and has at least the minimum area. With roads, it has at least the minimum frontage too, and the table gives its true frontage.
4. Parcels are numbered in the reading order of their first squares.
5. The same outline, roads and options give the same plat, and the heading's settings are enough to get the same parcels and numbers again.
6. Neighbours agree on the line between them, no two lines cross, and no line cuts into a road.
7. Every line's bearing and length is on the plat, including where a road crosses the outline.
8. The plat is to scale with north up, and each number, bearing and tag is at the parcel or line that it describes. No other line lies between a bearing or length and its own, however close the two are.
9. A split makes two parcels of one, along its grid line, and moves no land into or out of any other parcel or the road.

## Other rules

### Input
- On a line of an outline or a roads file, either commas or spaces part the numbers, and not a mix. So `0,4 12,6` is malformed.
- Coordinates are within 1,000,000,000 of 0, and the outline's width times its height is at most 1,000,000,000.
- The density is above 0, and at most 10,000, which is one cell for each square.
- The default minimum area is rounded up, and is never above the tract's area. That includes any road, so a small tract with a road in it may need `--min-area`.
- A split's numbers may have a sign, and be of any size. Its `x` or `y` is in lower case, and it has no spaces.

### Dividing the land
- A square belongs to the cell that holds its centre. The noise is fixed to the coordinates, so moving a tract changes its parcels.
- Squares that only meet at a corner aren't connected. If the outline or a road cuts a cell in two, each piece is treated separately, and nothing merges across a road.
- Reading order is the north row first, and west to east in each row.
- The smallest sliver is merged first. It joins the neighbour with the longest shared boundary, counted in squares' edges, and a tie goes to the smaller neighbour.
- Straight after the slivers, the smallest parcel that's short of frontage is merged, until there are none. It joins the smallest neighbour that has some frontage and shares at least the minimum frontage's length of boundary with it, or else the one that a sliver would join.
- In merging, a tie in size goes to the piece that comes first in reading order. Pieces that have been merged count as the one that took the others in, and not by the first square of them all.
- If merging closes a ring around a parcel, the ring then takes it in, even if it's no sliver.

### Lines
- A line along a road is never straightened, and ends wherever frontage begins or ends. It doesn't end where a road inside the tract gives way to one outside.
- Where a cut meets the boundary between two parcels, all of that boundary is straightened afresh.
- Bearings are quadrant bearings to the second, and a line along the grid is just North, East, South or West. Lengths and shares are rounded to two places, with a half going up, so the shares may not add up to 100%.
- `--courses` goes clockwise around each parcel. On the plat, a shared line runs clockwise around the lower-numbered parcel, and a line where a road meets the outline runs clockwise around the tract.

### The plat
- The heading writes a split's numbers with no plus sign or leading zeros. A long list goes on over more lines, which break only between splits, and the sheet grows to hold them.
- Each stretch of the tract's road is named at least once. The band for a road outside has a fixed width, which isn't to scale.
- A parcel's number and area go where it has the most room, or nearly. They shrink to fit there, but to no less than a tenth of their size.
- Once a tag has been left off the map for lack of room, so are any later ones for lines centred on the same pixel.
- The plat's polygons are in whole units from the map's south-west corner. The tables use the outline's own coordinates.

### Refusals
- An outline of four or more corners that all lie on one grid line is refused at once, as touching itself. The point named is one unit before it first turns back.
- Roads are refused for the first of these: a malformed line or a rectangle with no area; a stretch inside the tract with no edge on the outline; no land left; a block that's under the minimum area or frontage, which may be the whole tract. The message gives the north-west corner of the first square of the first such stretch or block.
- The parts of a split are held to the default minimums just as to given ones. The message is about the first split that's refused, and its west or south part is checked first.
- The plat is never saved over a file that has the same bytes as the outline or the roads file, however that was given. So an exact copy is refused too.
- The exit code is 1 for a bad outline, refused roads, a refused split, a tract that's under the minimum area or a file error. It's 2 for a bad command line, which includes a malformed `--split`, `--min-frontage` without `--roads`, and saving the plat over the outline or the roads file.
