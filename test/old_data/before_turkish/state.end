
1899442856 4355 11 2 2769
