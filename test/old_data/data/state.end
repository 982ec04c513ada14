
3555174459 6634 27 2 4610
