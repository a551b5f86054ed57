# Notes

## Open questions
- **May a side of the tract slant?** The spec has the squares add up exactly to the tract's area, and a slanted side cuts through squares. So each side has to follow a grid line, and one that slants is refused.
- **Does a boundary have to follow the squares' edges?** It would then be a staircase, with no bearings but the four compass points, which doesn't look surveyed. So a line between two parcels is straightened in a way that keeps both areas exactly. `--stepped` keeps the staircase.
- **What if merging closes a ring around a parcel?** The ring couldn't be one closed polygon with the right area, so it takes in what it surrounds, even if that's no sliver.
- **Should a very thin parcel's number go beside it?** It's written inside, so on a parcel of 400 by 1 the boundary hides it. It could go outside with a leader, as a tag does.
- **Should the sheet grow until every tag fits?** It grows with the number of parcels, and not of lines. So with `--stepped` and large parcels, half or more of the tags can be left off the map, and those lines are only in the line table.
- **Should a run that needs too much memory be refused at the start?** Only the outline's size is limited, so a large tract at a high density runs until the memory is gone. README.md has the figures.

## Rules that must always hold
1. No land is lost or sold twice. Every square of the tract is in exactly one parcel, and the areas add up to the tract's.
2. A parcel's boundary closes around its own land, and its shoelace area is the area in the table.
3. Every parcel is in one piece, and is at least the minimum area.
4. Parcels are numbered in the reading order of their first squares, and a rerun gives the same plat.
5. Neighbours agree on the line between them, and no two lines cross.
6. Every line's bearing and length is on the plat.
7. The plat is to scale with north up, and each number, bearing and tag is at the parcel or line that it describes.

## Other rules
- A square belongs to the cell that holds its centre. The noise is fixed to the coordinates, so moving a tract changes its parcels.
- Squares that only meet at a corner aren't connected. If the outline cuts a cell in two, each piece is treated separately.
- Reading order is the north row first, and west to east in each row.
- The smallest sliver is merged first. It joins the neighbour with the longest shared boundary, counted in squares' edges. A tie goes to the smaller neighbour, and then to the piece that comes first.
- A minimum area above the tract's is refused. The default is rounded up, and is never above the tract's.
- The density is above 0, and at most 10,000, which is one cell for each square.
- Coordinates are within 1,000,000,000 of 0, and the outline's width times its height is at most 1,000,000,000. Those keep the arithmetic and the labels in range.
- Bearings are quadrant bearings to the second, and a line along the grid is just North, East, South or West. Lengths and shares are rounded to two places, with a half going up, so the shares may not add up to 100%.
- `--courses` goes clockwise around each parcel. On the plat, a shared line runs clockwise around the lower-numbered parcel.
- A parcel's number and area go where it has the most room, or nearly. They shrink to fit there, but to no less than a tenth of their size.
- A tag that has no room on the map is left off it, as are any later ones for lines centred on the same pixel. Its row in the line table says where the line starts.
- The plat's polygons are in whole units from the map's south-west corner. The tables use the outline's own coordinates.
- The plat is never saved over a file that has the same bytes as the outline, however the outline was given. So an exact copy is refused too.
- The exit code is 1 for a bad outline, a tract that's too small or a file error, and 2 for a bad command line, which includes saving the plat over the outline.
