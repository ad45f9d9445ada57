valley Broad Dale
story There's room here, and stock to spare.
grade 3
clearance 6
cars 8
stock 30 30 10 10
station 7 0
summit K3
ground 12 14 19 19 23 25 26 30 31 35 35 38
ground 11 15 14 17 21 25 26 27 32 31 36 37
ground 7 10 13 17 17 21 24 25 45 46 48 34
ground 7 9 11 14 16 18 22 24 44 28 31 35
ground 5 6 11 10 25 23 22 21 42 27 29 31
ground 4 4 8 10 28 14 20 21 41 24 24 29
ground 3 6 9 12 13 16 19 17 39 20 22 27
ground 1 4 7 11 33 34 36 37 38 25 25 28
ground 4 8 11 10 13 15 18 21 24 25 26 30
ground 6 9 13 15 16 19 22 22 27 29 32 34
solution s s s s s s l s l s l s b+3 l s s s l s s s s r s s
