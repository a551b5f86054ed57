# plat

Splits a tract of land into irregular parcels, and draws a survey plat of them.
