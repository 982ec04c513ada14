
32097038 5388 14 2 4783
