# plat

This program divides a tract of land into irregular parcels that look naturally surveyed. It's for a surveyor who teaches subdivision, or a designer who needs plausible plots of land. You give it the tract's outline, and it prints a table of the parcels' areas and draws a plat, which is a surveyor's map, as an SVG file. The areas are whole numbers, and add up exactly to the tract's.

## An example
The file examples/ranch.txt holds this outline:

    # A ranch of 33,300 square units. Each line is a corner: x runs east, and y runs north.
    0 0
    170 0
    170 30
    240 30
    240 160
    60 160
    60 110
    0 110

Build the program, and have it divide the ranch:

    stet build
    tmp/main examples/ranch.txt --density 2 -o tmp/plat.svg

It prints this table:

    Parcel   Area    Share
         1   7339   22.04%
         2   2456    7.38%
         3   4599   13.81%
         4   3251    9.76%
         5   3745   11.25%
         6   4329   13.00%
         7   3871   11.62%
         8   3710   11.14%
     Total  33300  100.00%

Open tmp/plat.svg in a browser to see the plat. It has each parcel's number and area, each line's bearing and length, and the same table. The same command always gives the same plat, so add `--seed 2` to get another.

## Outlines and options
An outline has one corner on each line, in order, as `x y` or `x, y`, and `#` begins a comment. The coordinates are whole numbers, with x running east and y running north. Each side has to follow a grid line, and the outline can't touch itself. To read it from standard input, give `-` in place of the file.

The program gives each square of the grid to the cell of cellular noise that it falls in. It then merges the slivers, which are the pieces under a minimum area, into their neighbours.

| Option | What it does |
|-|-|
| `-o FILE` | Saves the plat. Without it, only the table is printed. With `-o /dev/stdout`, the tables go to standard error. |
| `--density N` | Makes about N parcels in 10,000 square units. The default is 5. With few roads, you get far fewer. |
| `--seed N` | Chooses among the possible subdivisions. The default is 1. |
| `--min-area N` | Merges anything smaller into a neighbour. The default is a third of 10,000 / density. |
| `--stepped` | Draws the boundaries along the edges of the squares. |
| `--courses` | Also prints each parcel's corners, bearings and lengths. |
| `--roads FILE` | Lays out roads, as described below. |
| `--min-frontage N` | With `--roads`, merges a parcel that has less frontage into a neighbour. The default is 1. |
| `--split 4:x=1150` | Cuts parcel 4 along a grid line, as described below. |

Unless you ask for `--stepped`, the staircase between two parcels becomes a few straight lines. They end on grid points, stay within 2 units of the steps, and are bent so that neither parcel gains or loses any area. A bearing and length go on either side of their line, with no other line between. A line that has no such place for them is listed in the plat's line table, under a tag such as L7.

## Roads
If you lay out roads, every parcel fronts on one. This gives the ranch a street, a dead end and a county road along its south side:

    tmp/main examples/ranch.txt --density 2 -o tmp/plat.svg --roads examples/ranch-roads.txt --min-frontage 20

A roads file has one rectangle on each line, as two opposite corners in any order: `x1 y1 x2 y2` or `x1, y1, x2, y2`. Comments are as in an outline, and rectangles may overlap. Road inside the tract belongs to no parcel. Road outside it takes no land, and may be any size.

A parcel's frontage is the number of its unit edges that have either kind of road on the other side. The area table gains a column for it, and a row for the road inside the tract. In `--courses`, a line along a road adjoins `Road`. The plat shades and names the tract's roads, and has a paler band wherever a road runs along the outside of the outline.

Land that's far from a road is merged into the parcels that reach one. So few roads give fewer parcels than the density asks for, and very uneven ones, and the run doesn't warn of it. A tract of 1,320 by 1,320 has 881 parcels by default. With just one road along its south side it has 26, and the largest is over a quarter of the tract.

Roads are refused if a stretch inside the tract doesn't reach the outline, if they cover the whole tract, or if they leave a block of land that's under the minimum area or frontage.

## Splits
You can cut a finished parcel in two. This takes the ranch with its roads, and cuts parcel 4, of 5,940 square units, into parcels of 3,851 and 2,089:

    tmp/main examples/ranch.txt --density 2 -o tmp/plat.svg --roads examples/ranch-roads.txt --min-frontage 20 --split 4:y=40

`--split 4:x=1150` cuts parcel 4 of the finished subdivision into the squares west of x = 1150 and those east of it. `--split 4:y=900` does the same, south and north. The coordinate is the outline's own, and may be negative. No other parcel gains or loses any land, and the parcels are numbered afresh. You can give the option several times, and each number is the one that the parcel has after the cuts before it. The cut is drawn straight, and a straightened boundary that it meets may be drawn a little differently. The plat's heading lists the splits in your order, as in `Splits: 1:x=5, 2:y=4`, so a rerun with its settings gives the same parcels and numbers.

Both parts have to be proper parcels: in one piece, and with at least the minimum area and frontage. If they wouldn't be, or there's no such parcel, or the line misses it, the run says why and saves nothing. With roads, that means cutting so that each part keeps some of the frontage.

## Limits
A parcel's number is written inside it, so on a very thin one, such as 400 by 1, the boundary hides it.

The sheet grows with the number of parcels, and not of lines. So where parcels have many short lines, any number of the tags can be left off the map, up to nearly all of them, with or without `--stepped`. Those lines are only in the line table, which says where each starts. It's likeliest with `--stepped`, a ragged outline, or few roads. On a tract of 5,280 by 5,280, with one road along its south side and `--min-frontage 200`, the line table has 3,865 lines, and only 718 are tagged on the map.

A run that needs too much memory isn't refused at the start, and goes on until the memory is gone. A tract of 10,000 by 10,000 units, with 50,000 parcels, takes 20 to 30 seconds and 1.2 GB, with or without `-o`. That's 12 bytes for each square of the rectangle around the tract. The largest square tract takes about 3 minutes and 12 GB. A long strip one unit wide takes up to 65 bytes a square. A density of 10,000 takes about 450, or 2,900 with `-o`. A grid of roads adds a byte for each square of a square tract, and up to two thirds to the time. Each split goes over the whole tract again, which takes about 2 seconds at 10,000 by 10,000, and no more memory.

## How sure it is
### What is proved
These hold of every survey that's made, with or without splits. The longer proofs are in src/proofs/.
- Every square inside the outline is road if the roads cover it, and otherwise is in exactly one parcel. No parcel has a square of road, or one outside the outline.
- A parcel's area is its count of squares, and so is the area of the road inside the tract. Together they add up to the tract's count of squares.
- A parcel's squares are connected, side to side, and have no hole.
- Every parcel is at least the minimum area. Without roads, a tract is refused as too small if it's under that minimum, and only then.
- With roads, a parcel's frontage is the count of its squares' edges that have road beyond them, and is at least the minimum frontage.
- Parcels are numbered in the reading order of their first squares.
- A single cut turns the parcel it names into just two: its squares on one side of the line, and those on the other. That cut moves no square into or out of any other parcel or the road.
- A parcel's polygon closes, its shoelace area is the parcel's count of squares, and each of its corners is on the edge of the land that those squares make.
- With `--stepped`, the polygon encloses each of the parcel's squares, and no other.

### Where the proofs stop
- The proofs start from the outline, the roads and the options as they were read, and end at the polygons, before anything is printed or drawn.
- They're mostly about squares. Without `--stepped`, they give a polygon's area and put its corners on the parcel's edge, but don't say where its lines go. So it's only tested that the parcels as drawn don't overlap, leave gaps or cut into a road.
- They don't show that the parcels follow the cells of the noise, or that only parcels that are short of area or frontage are merged. One parcel for each block of land would meet them.
- They don't show when roads or splits are refused. Refusing them all would meet them.
- They show what one cut does, and don't compare one run with another. So it's only tested that adding a `--split` keeps the rest of the plat that you had, and that the cuts made are just the ones you gave, in your order.
- They don't show that a run ends, or that no index or sum is out of range. One that was would stop the run.

### What is checked on every run
The program checks that the count of the tract's squares equals its outline's shoelace area, and stops before it writes anything if it doesn't. That check is the last link from the parcels' total to the outline's area.

### What is only tested
- The outline, the roads and the options are read correctly, the default minimum area is right, and each square is in the right cell.
- The right roads and splits are refused, with the right messages.
- A cut is drawn straight, and the boundaries that it doesn't meet are drawn as before.
- Only parcels that are short of area or frontage are merged, each joins the right neighbour, and a parcel takes in no more than it surrounds.
- Neighbours share their lines, and no two lines cross. Lines along a road stay as they are, and none cuts into one. Straight lines stay within 2 units of the steps.
- The bearings, the lengths and the printed tables are right, including what each line adjoins.
- A rerun gives the same plat, and the heading's settings give the same parcels.
- The plat is saved whole, never over the outline or the roads file, and apart from the printed tables.
- The drawing is right. The tests read the finished SVG, and measure where the polygons, roads, corners, numbers, bearings, tags, tables and scale bar are, and that no other line lies between a bearing or length and its own. They estimate the size of the text, and don't render it.
