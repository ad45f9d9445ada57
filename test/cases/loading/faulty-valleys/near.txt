valley Old Quarry
story The stone is gone, but the view remains.
grade 2
clearance 4
cars 6
stock 4 6 1 1
station 3 10
summit D3
ground 16 14 15 19 25
ground 13 15 13 16 21
ground 10 14 12 19 19
ground 11 13 15 17 20
solution s t+1 l l l b l s l s
