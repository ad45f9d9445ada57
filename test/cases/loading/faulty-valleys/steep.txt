valley Valley 1: Pigtail Knoll
story Wind once around the knoll, and bridge your own track.
grade 1
clearance 3
cars 4
stock 4 4 1 0
station 3 0
summit D4
ground 7 6 6 7 9
ground 4 4 3 5 7
ground 0 1 2 3 6
ground 3 6 7 8 7
ground 6 7 7 7 6
track s s l l l b+1 l s s
valley Old Quarry
story The stone is gone, but the view remains.
grade 2
clearance 4
cars 6
stock 4 6 1 1
station 3 10
summit D3
ground 16 14 15 19 25
ground 13 15 13 16 21
ground 10 14 12 19 19
ground 11 13 15 17 20
valley Goat Pass
story Mind the goats.
grade 1
clearance 3
cars 4
stock 4 5 1 0
station 2 0
summit D2
ground 1 2 2 5
ground 0 0 1 5
ground 1 3 3 4
ground 1 4 3 5
track s s s s
