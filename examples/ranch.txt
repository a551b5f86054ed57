# A ranch of 33,300 square units. Each line is a corner: x runs east, and y runs north.
0 0
170 0
170 30
240 30
240 160
60 160
60 110
0 110
