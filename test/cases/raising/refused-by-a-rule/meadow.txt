valley Water Meadow
story It's flat until the very end.
grade 2
clearance 2
cars 4
stock 14 8 2 2
station 3 5
summit A1
ground 12 11 9 7 5
ground 5 5 5 5 5
ground 5 5 5 5 5
ground 5 5 5 5 5
solution s s l l l b+2 l s s l s s l s s s s
