# Roads for ranch.txt. Each line is a rectangle, given by two opposite corners.

# The county road, south of the ranch
-500 -12 500 0

# A street, and a dead end off it
100 0 110 160
110 80 200 88
