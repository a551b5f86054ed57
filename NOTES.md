# Notes

## Open questions
- **May a side of the tract slant?** The spec has the squares add up exactly to the tract's area, and a slanted side cuts through squares. So each side has to follow a grid line, and one that slants is refused.
- **Does a boundary have to follow the squares' edges?** It would then be a staircase, with no bearings but the four compass points, which doesn't look surveyed. So a line between two parcels is straightened in a way that keeps both areas exactly. `--stepped` keeps the staircase.
- **What if merging closes a ring around a parcel?** The ring couldn't be one closed polygon with the right area, so it takes in what it surrounds, even if that's no sliver.

## Rules that must always hold
1. No land is lost or sold twice. Every square of the tract is in exactly one parcel, and the areas add up to the tract's.
2. A parcel's boundary closes, and its shoelace area is the area in the table.
3. Every parcel is in one piece, and is at least the minimum area.
4. Parcels are numbered in the reading order of their first squares, and a rerun gives the same plat.
5. Neighbours agree on the line between them, and no two lines cross.
6. Every line's bearing and length is on the plat.
