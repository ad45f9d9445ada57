valley Goat Pass
story Mind the goats.
grade 1
clearance 3
cars 4
stock 4 5 1 0
station 2 0
summit D2
ground 1 2 2 5
ground 0 0 1 5
ground 1 3 3 4
ground 1 4 3 5
track s s l l l b+1 l s l s

valley Old Quarry
story The stone is gone, but the view remains.
grade 2
clearance 4
cars 6
stock 4 6 1 1
station 3 10
summit D3
ground 16 14 15 19 25
ground 13 15 13 16 21
ground 10 14 12 19 19
ground 11 13 15 17 20
track straight T+ left
