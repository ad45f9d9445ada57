valley Goat Pass
story Mind the goats.
grade 1
clearance 3
cars 4
stock 4 5 1 0
station 2 0
summit D2
ground 1 2 2 5
ground 0 0 1 5
ground 1 3 3 4
ground 1 4 3 5
solution s s l l l b+1 l s l s
