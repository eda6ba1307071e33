# cellfind
A Stet package that finds which cell of a mesh holds a point, even when the cells have twisted sides.
