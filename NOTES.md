# Notes

## Rules that must always hold
1. No land is lost or sold twice. Every square of the tract is in exactly one parcel or the road, and their areas add up to the tract's.
2. A parcel's boundary closes around its own land, and its shoelace area is the area in the table.
3. Every parcel is in one piece, and is at least the minimum area.
4. Parcels are numbered in the reading order of their first squares, and a rerun gives the same plat. The heading's settings, with the same outline and roads, give the same parcels and numbers again.
5. Neighbours agree on the line between them, no two lines cross, and no line cuts into a road.
6. Every line's bearing and length is on the plat, including where a road crosses the outline.
7. The plat is to scale with north up, and each number, bearing and tag is at the parcel or line that it describes. No other line lies between a bearing or length and its own, however close the two are.
8. With roads, every parcel has at least the minimum frontage, and the table gives its true frontage.
9. A split makes two parcels of one, along its grid line, and moves no land into or out of any other parcel or the road.

## Other rules
- A square belongs to the cell that holds its centre. The noise is fixed to the coordinates, so moving a tract changes its parcels.
- Squares that only meet at a corner aren't connected. If the outline or a road cuts a cell in two, each piece is treated separately.
- Reading order is the north row first, and west to east in each row.
- The smallest sliver is merged first. It joins the neighbour with the longest shared boundary, counted in squares' edges. A tie goes to the smaller neighbour, and then to the piece that comes first.
- Straight after the slivers, the smallest parcel that's short of frontage is merged, until there are none. It joins the smallest neighbour that has some frontage and shares at least the minimum frontage's length of boundary with it, or else the one that a sliver would join. Ties in size go as they do for slivers, and nothing merges across a road.
- If merging closes a ring around a parcel, the ring then takes it in, even if it's no sliver.
- A minimum area above the tract's is refused. The default is rounded up, and is never above the tract's. Roads don't change the default, so a small tract with a road in it may need `--min-area`.
- On a line of the roads file, as of an outline, either commas or spaces part the numbers, and not a mix. So `0,4 12,6` is malformed.
- Roads are refused for the first of these: a malformed line or a rectangle with no area; a stretch inside the tract with no edge on the outline; no land left; a block that's under the minimum area or frontage. The message gives the north-west corner of the first square of the first such stretch or block. With roads, a minimum area above the tract's is refused as a block's.
- A split is refused if there's no such parcel, or if either part would be empty, in several pieces, or under the minimum area or frontage, even a default one. A split is never let off those minimums, and nothing is merged to mend it. The message is about the first such split, and its west or south part is checked first.
- A split's numbers may have a sign, and be of any size. Its `x` or `y` is in lower case, and it has no spaces.
- The heading writes a split's numbers with no plus sign or leading zeros. A long list goes on over more lines, which break only between splits, and the sheet grows to hold them.
- Where a cut meets the boundary between two parcels, all of that boundary is straightened afresh. A boundary that no cut meets keeps its corners, however the parcels are renumbered.
- The density is above 0, and at most 10,000, which is one cell for each square.
- Coordinates are within 1,000,000,000 of 0, and the outline's width times its height is at most 1,000,000,000. Those keep the arithmetic and the labels in range.
- An outline of four or more corners that all lie on one grid line is refused at once, as touching itself. The point named is one unit before it first turns back.
- Bearings are quadrant bearings to the second, and a line along the grid is just North, East, South or West. Lengths and shares are rounded to two places, with a half going up, so the shares may not add up to 100%.
- `--courses` goes clockwise around each parcel. On the plat, a shared line runs clockwise around the lower-numbered parcel, and a line where a road meets the outline runs clockwise around the tract.
- A line along a road is never straightened, and ends wherever frontage begins or ends. It doesn't end where a road inside the tract gives way to one outside.
- The plat shades each stretch of the tract's road, and names it at least once. A road outside is a band of a fixed width along the outline, which isn't to scale.
- A parcel's number and area go where it has the most room, or nearly. They shrink to fit there, but to no less than a tenth of their size.
- A tag that has no room on the map is left off it, as are any later ones for lines centred on the same pixel. Its row in the line table says where the line starts.
- The plat's polygons are in whole units from the map's south-west corner. The tables use the outline's own coordinates.
- The plat is never saved over a file that has the same bytes as the outline or the roads file, however that was given. So an exact copy is refused too.
- The exit code is 1 for a bad outline, refused roads, a refused split, a tract that's too small or a file error. It's 2 for a bad command line, which includes a malformed `--split`, `--min-frontage` without `--roads`, and saving the plat over the outline or the roads file.
