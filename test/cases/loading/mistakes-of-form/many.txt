valley Goats 0
story Mind the goats.
grade 1
clearance 3
cars 4
stock 4 5 1 0
station 2 0
summit D2
ground 1 2 2 5
ground 0 0 1 5
ground 1 3 3 4
valley Goats 1
story Mind the goats.
grade 1
clearance 3
cars 4
stock 4 5 1 0
station 2 0
summit D2
ground 1 2 2 5
ground 0 0 1 5
ground 1 3 3 4
valley Goats 2
story Mind the goats.
grade 1
clearance 3
cars 4
stock 4 5 1 0
station 2 0
summit D2
ground 1 2 2 5
ground 0 0 1 5
ground 1 3 3 4
valley Goats 3
story Mind the goats.
grade 1
clearance 3
cars 4
stock 4 5 1 0
station 2 0
summit D2
ground 1 2 2 5
ground 0 0 1 5
ground 1 3 3 4
valley Goats 4
story Mind the goats.
grade 1
clearance 3
cars 4
stock 4 5 1 0
station 2 0
summit D2
ground 1 2 2 5
ground 0 0 1 5
ground 1 3 3 4
valley Goats 5
story Mind the goats.
grade 1
clearance 3
cars 4
stock 4 5 1 0
station 2 0
summit D2
ground 1 2 2 5
ground 0 0 1 5
ground 1 3 3 4
valley Goats 6
story Mind the goats.
grade 1
clearance 3
cars 4
stock 4 5 1 0
station 2 0
summit D2
ground 1 2 2 5
ground 0 0 1 5
ground 1 3 3 4
valley Goats 7
story Mind the goats.
grade 1
clearance 3
cars 4
stock 4 5 1 0
station 2 0
summit D2
ground 1 2 2 5
ground 0 0 1 5
ground 1 3 3 4
valley Goats 8
story Mind the goats.
grade 1
clearance 3
cars 4
stock 4 5 1 0
station 2 0
summit D2
ground 1 2 2 5
ground 0 0 1 5
ground 1 3 3 4
valley Goats 9
story Mind the goats.
grade 1
clearance 3
cars 4
stock 4 5 1 0
station 2 0
summit D2
ground 1 2 2 5
ground 0 0 1 5
ground 1 3 3 4
valley Goats 10
story Mind the goats.
grade 1
clearance 3
cars 4
stock 4 5 1 0
station 2 0
summit D2
ground 1 2 2 5
ground 0 0 1 5
ground 1 3 3 4
valley Goats 11
story Mind the goats.
grade 1
clearance 3
cars 4
stock 4 5 1 0
station 2 0
summit D2
ground 1 2 2 5
ground 0 0 1 5
ground 1 3 3 4
valley Goats 12
story Mind the goats.
grade 1
clearance 3
cars 4
stock 4 5 1 0
station 2 0
summit D2
ground 1 2 2 5
ground 0 0 1 5
ground 1 3 3 4
valley Goats 13
story Mind the goats.
grade 1
clearance 3
cars 4
stock 4 5 1 0
station 2 0
summit D2
ground 1 2 2 5
ground 0 0 1 5
ground 1 3 3 4
valley Goats 14
story Mind the goats.
grade 1
clearance 3
cars 4
stock 4 5 1 0
station 2 0
summit D2
ground 1 2 2 5
ground 0 0 1 5
ground 1 3 3 4
valley Goats 15
story Mind the goats.
grade 1
clearance 3
cars 4
stock 4 5 1 0
station 2 0
summit D2
ground 1 2 2 5
ground 0 0 1 5
ground 1 3 3 4
valley Goats 16
story Mind the goats.
grade 1
clearance 3
cars 4
stock 4 5 1 0
station 2 0
summit D2
ground 1 2 2 5
ground 0 0 1 5
ground 1 3 3 4
valley Goats 17
story Mind the goats.
grade 1
clearance 3
cars 4
stock 4 5 1 0
station 2 0
summit D2
ground 1 2 2 5
ground 0 0 1 5
ground 1 3 3 4
valley Goats 18
story Mind the goats.
grade 1
clearance 3
cars 4
stock 4 5 1 0
station 2 0
summit D2
ground 1 2 2 5
ground 0 0 1 5
ground 1 3 3 4
valley Goats 19
story Mind the goats.
grade 1
clearance 3
cars 4
stock 4 5 1 0
station 2 0
summit D2
ground 1 2 2 5
ground 0 0 1 5
ground 1 3 3 4
valley Goats 20
story Mind the goats.
grade 1
clearance 3
cars 4
stock 4 5 1 0
station 2 0
summit D2
ground 1 2 2 5
ground 0 0 1 5
ground 1 3 3 4
valley Goats 21
story Mind the goats.
grade 1
clearance 3
cars 4
stock 4 5 1 0
station 2 0
summit D2
ground 1 2 2 5
ground 0 0 1 5
ground 1 3 3 4
valley Goats 22
story Mind the goats.
grade 1
clearance 3
cars 4
stock 4 5 1 0
station 2 0
summit D2
ground 1 2 2 5
ground 0 0 1 5
ground 1 3 3 4
valley Goats 23
story Mind the goats.
grade 1
clearance 3
cars 4
stock 4 5 1 0
station 2 0
summit D2
ground 1 2 2 5
ground 0 0 1 5
ground 1 3 3 4
valley Goats 24
story Mind the goats.
grade 1
clearance 3
cars 4
stock 4 5 1 0
station 2 0
summit D2
ground 1 2 2 5
ground 0 0 1 5
ground 1 3 3 4
valley Goats 25
story Mind the goats.
grade 1
clearance 3
cars 4
stock 4 5 1 0
station 2 0
summit D2
ground 1 2 2 5
ground 0 0 1 5
ground 1 3 3 4
valley Goats 26
story Mind the goats.
grade 1
clearance 3
cars 4
stock 4 5 1 0
station 2 0
summit D2
ground 1 2 2 5
ground 0 0 1 5
ground 1 3 3 4
valley Goats 27
story Mind the goats.
grade 1
clearance 3
cars 4
stock 4 5 1 0
station 2 0
summit D2
ground 1 2 2 5
ground 0 0 1 5
ground 1 3 3 4
valley Goats 28
story Mind the goats.
grade 1
clearance 3
cars 4
stock 4 5 1 0
station 2 0
summit D2
ground 1 2 2 5
ground 0 0 1 5
ground 1 3 3 4
valley Goats 29
story Mind the goats.
grade 1
clearance 3
cars 4
stock 4 5 1 0
station 2 0
summit D2
ground 1 2 2 5
ground 0 0 1 5
ground 1 3 3 4
valley Goats 30
story Mind the goats.
grade 1
clearance 3
cars 4
stock 4 5 1 0
station 2 0
summit D2
ground 1 2 2 5
ground 0 0 1 5
ground 1 3 3 4
valley Goats 31
story Mind the goats.
grade 1
clearance 3
cars 4
stock 4 5 1 0
station 2 0
summit D2
ground 1 2 2 5
ground 0 0 1 5
ground 1 3 3 4
valley Goats 32
story Mind the goats.
grade 1
clearance 3
cars 4
stock 4 5 1 0
station 2 0
summit D2
ground 1 2 2 5
ground 0 0 1 5
ground 1 3 3 4
valley Goats 33
story Mind the goats.
grade 1
clearance 3
cars 4
stock 4 5 1 0
station 2 0
summit D2
ground 1 2 2 5
ground 0 0 1 5
ground 1 3 3 4
valley Goats 34
story Mind the goats.
grade 1
clearance 3
cars 4
stock 4 5 1 0
station 2 0
summit D2
ground 1 2 2 5
ground 0 0 1 5
ground 1 3 3 4
valley Goats 35
story Mind the goats.
grade 1
clearance 3
cars 4
stock 4 5 1 0
station 2 0
summit D2
ground 1 2 2 5
ground 0 0 1 5
ground 1 3 3 4
valley Goats 36
story Mind the goats.
grade 1
clearance 3
cars 4
stock 4 5 1 0
station 2 0
summit D2
ground 1 2 2 5
ground 0 0 1 5
ground 1 3 3 4
valley Goats 37
story Mind the goats.
grade 1
clearance 3
cars 4
stock 4 5 1 0
station 2 0
summit D2
ground 1 2 2 5
ground 0 0 1 5
ground 1 3 3 4
valley Goats 38
story Mind the goats.
grade 1
clearance 3
cars 4
stock 4 5 1 0
station 2 0
summit D2
ground 1 2 2 5
ground 0 0 1 5
ground 1 3 3 4
valley Goats 39
story Mind the goats.
grade 1
clearance 3
cars 4
stock 4 5 1 0
station 2 0
summit D2
ground 1 2 2 5
ground 0 0 1 5
ground 1 3 3 4
valley Goats 40
story Mind the goats.
grade 1
clearance 3
cars 4
stock 4 5 1 0
station 2 0
summit D2
ground 1 2 2 5
ground 0 0 1 5
ground 1 3 3 4
valley Goats 41
story Mind the goats.
grade 1
clearance 3
cars 4
stock 4 5 1 0
station 2 0
summit D2
ground 1 2 2 5
ground 0 0 1 5
ground 1 3 3 4
valley Goats 42
story Mind the goats.
grade 1
clearance 3
cars 4
stock 4 5 1 0
station 2 0
summit D2
ground 1 2 2 5
ground 0 0 1 5
ground 1 3 3 4
valley Goats 43
story Mind the goats.
grade 1
clearance 3
cars 4
stock 4 5 1 0
station 2 0
summit D2
ground 1 2 2 5
ground 0 0 1 5
ground 1 3 3 4
valley Goats 44
story Mind the goats.
grade 1
clearance 3
cars 4
stock 4 5 1 0
station 2 0
summit D2
ground 1 2 2 5
ground 0 0 1 5
ground 1 3 3 4
valley Goats 45
story Mind the goats.
grade 1
clearance 3
cars 4
stock 4 5 1 0
station 2 0
summit D2
ground 1 2 2 5
ground 0 0 1 5
ground 1 3 3 4
valley Goats 46
story Mind the goats.
grade 1
clearance 3
cars 4
stock 4 5 1 0
station 2 0
summit D2
ground 1 2 2 5
ground 0 0 1 5
ground 1 3 3 4
valley Goats 47
story Mind the goats.
grade 1
clearance 3
cars 4
stock 4 5 1 0
station 2 0
summit D2
ground 1 2 2 5
ground 0 0 1 5
ground 1 3 3 4
valley Goats 48
story Mind the goats.
grade 1
clearance 3
cars 4
stock 4 5 1 0
station 2 0
summit D2
ground 1 2 2 5
ground 0 0 1 5
ground 1 3 3 4
valley Goats 49
story Mind the goats.
grade 1
clearance 3
cars 4
stock 4 5 1 0
station 2 0
summit D2
ground 1 2 2 5
ground 0 0 1 5
ground 1 3 3 4
valley Goats 50
story Mind the goats.
grade 1
clearance 3
cars 4
stock 4 5 1 0
station 2 0
summit D2
ground 1 2 2 5
ground 0 0 1 5
ground 1 3 3 4
valley Goats 51
story Mind the goats.
grade 1
clearance 3
cars 4
stock 4 5 1 0
station 2 0
summit D2
ground 1 2 2 5
ground 0 0 1 5
ground 1 3 3 4
valley Goats 52
story Mind the goats.
grade 1
clearance 3
cars 4
stock 4 5 1 0
station 2 0
summit D2
ground 1 2 2 5
ground 0 0 1 5
ground 1 3 3 4
valley Goats 53
story Mind the goats.
grade 1
clearance 3
cars 4
stock 4 5 1 0
station 2 0
summit D2
ground 1 2 2 5
ground 0 0 1 5
ground 1 3 3 4
valley Goats 54
story Mind the goats.
grade 1
clearance 3
cars 4
stock 4 5 1 0
station 2 0
summit D2
ground 1 2 2 5
ground 0 0 1 5
ground 1 3 3 4
valley Goats 55
story Mind the goats.
grade 1
clearance 3
cars 4
stock 4 5 1 0
station 2 0
summit D2
ground 1 2 2 5
ground 0 0 1 5
ground 1 3 3 4
valley Goats 56
story Mind the goats.
grade 1
clearance 3
cars 4
stock 4 5 1 0
station 2 0
summit D2
ground 1 2 2 5
ground 0 0 1 5
ground 1 3 3 4
valley Goats 57
story Mind the goats.
grade 1
clearance 3
cars 4
stock 4 5 1 0
station 2 0
summit D2
ground 1 2 2 5
ground 0 0 1 5
ground 1 3 3 4
valley Goats 58
story Mind the goats.
grade 1
clearance 3
cars 4
stock 4 5 1 0
station 2 0
summit D2
ground 1 2 2 5
ground 0 0 1 5
ground 1 3 3 4
valley Goats 59
story Mind the goats.
grade 1
clearance 3
cars 4
stock 4 5 1 0
station 2 0
summit D2
ground 1 2 2 5
ground 0 0 1 5
ground 1 3 3 4
valley Goats 60
story Mind the goats.
grade 1
clearance 3
cars 4
stock 4 5 1 0
station 2 0
summit D2
ground 1 2 2 5
ground 0 0 1 5
ground 1 3 3 4
valley Goats 61
story Mind the goats.
grade 1
clearance 3
cars 4
stock 4 5 1 0
station 2 0
summit D2
ground 1 2 2 5
ground 0 0 1 5
ground 1 3 3 4
valley Goats 62
story Mind the goats.
grade 1
clearance 3
cars 4
stock 4 5 1 0
station 2 0
summit D2
ground 1 2 2 5
ground 0 0 1 5
ground 1 3 3 4
valley Goats 63
story Mind the goats.
grade 1
clearance 3
cars 4
stock 4 5 1 0
station 2 0
summit D2
ground 1 2 2 5
ground 0 0 1 5
ground 1 3 3 4
valley Goats 64
story Mind the goats.
grade 1
clearance 3
cars 4
stock 4 5 1 0
station 2 0
summit D2
ground 1 2 2 5
ground 0 0 1 5
ground 1 3 3 4
valley Goats 65
story Mind the goats.
grade 1
clearance 3
cars 4
stock 4 5 1 0
station 2 0
summit D2
ground 1 2 2 5
ground 0 0 1 5
ground 1 3 3 4
valley Goats 66
story Mind the goats.
grade 1
clearance 3
cars 4
stock 4 5 1 0
station 2 0
summit D2
ground 1 2 2 5
ground 0 0 1 5
ground 1 3 3 4
valley Goats 67
story Mind the goats.
grade 1
clearance 3
cars 4
stock 4 5 1 0
station 2 0
summit D2
ground 1 2 2 5
ground 0 0 1 5
ground 1 3 3 4
valley Goats 68
story Mind the goats.
grade 1
clearance 3
cars 4
stock 4 5 1 0
station 2 0
summit D2
ground 1 2 2 5
ground 0 0 1 5
ground 1 3 3 4
valley Goats 69
story Mind the goats.
grade 1
clearance 3
cars 4
stock 4 5 1 0
station 2 0
summit D2
ground 1 2 2 5
ground 0 0 1 5
ground 1 3 3 4
valley Goats 70
story Mind the goats.
grade 1
clearance 3
cars 4
stock 4 5 1 0
station 2 0
summit D2
ground 1 2 2 5
ground 0 0 1 5
ground 1 3 3 4
valley Goats 71
story Mind the goats.
grade 1
clearance 3
cars 4
stock 4 5 1 0
station 2 0
summit D2
ground 1 2 2 5
ground 0 0 1 5
ground 1 3 3 4
valley Goats 72
story Mind the goats.
grade 1
clearance 3
cars 4
stock 4 5 1 0
station 2 0
summit D2
ground 1 2 2 5
ground 0 0 1 5
ground 1 3 3 4
valley Goats 73
story Mind the goats.
grade 1
clearance 3
cars 4
stock 4 5 1 0
station 2 0
summit D2
ground 1 2 2 5
ground 0 0 1 5
ground 1 3 3 4
valley Goats 74
story Mind the goats.
grade 1
clearance 3
cars 4
stock 4 5 1 0
station 2 0
summit D2
ground 1 2 2 5
ground 0 0 1 5
ground 1 3 3 4
valley Goats 75
story Mind the goats.
grade 1
clearance 3
cars 4
stock 4 5 1 0
station 2 0
summit D2
ground 1 2 2 5
ground 0 0 1 5
ground 1 3 3 4
valley Goats 76
story Mind the goats.
grade 1
clearance 3
cars 4
stock 4 5 1 0
station 2 0
summit D2
ground 1 2 2 5
ground 0 0 1 5
ground 1 3 3 4
valley Goats 77
story Mind the goats.
grade 1
clearance 3
cars 4
stock 4 5 1 0
station 2 0
summit D2
ground 1 2 2 5
ground 0 0 1 5
ground 1 3 3 4
valley Goats 78
story Mind the goats.
grade 1
clearance 3
cars 4
stock 4 5 1 0
station 2 0
summit D2
ground 1 2 2 5
ground 0 0 1 5
ground 1 3 3 4
valley Goats 79
story Mind the goats.
grade 1
clearance 3
cars 4
stock 4 5 1 0
station 2 0
summit D2
ground 1 2 2 5
ground 0 0 1 5
ground 1 3 3 4
valley Goats 80
story Mind the goats.
grade 1
clearance 3
cars 4
stock 4 5 1 0
station 2 0
summit D2
ground 1 2 2 5
ground 0 0 1 5
ground 1 3 3 4
valley Goats 81
story Mind the goats.
grade 1
clearance 3
cars 4
stock 4 5 1 0
station 2 0
summit D2
ground 1 2 2 5
ground 0 0 1 5
ground 1 3 3 4
valley Goats 82
story Mind the goats.
grade 1
clearance 3
cars 4
stock 4 5 1 0
station 2 0
summit D2
ground 1 2 2 5
ground 0 0 1 5
ground 1 3 3 4
valley Goats 83
story Mind the goats.
grade 1
clearance 3
cars 4
stock 4 5 1 0
station 2 0
summit D2
ground 1 2 2 5
ground 0 0 1 5
ground 1 3 3 4
valley Goats 84
story Mind the goats.
grade 1
clearance 3
cars 4
stock 4 5 1 0
station 2 0
summit D2
ground 1 2 2 5
ground 0 0 1 5
ground 1 3 3 4
valley Goats 85
story Mind the goats.
grade 1
clearance 3
cars 4
stock 4 5 1 0
station 2 0
summit D2
ground 1 2 2 5
ground 0 0 1 5
ground 1 3 3 4
valley Goats 86
story Mind the goats.
grade 1
clearance 3
cars 4
stock 4 5 1 0
station 2 0
summit D2
ground 1 2 2 5
ground 0 0 1 5
ground 1 3 3 4
valley Goats 87
story Mind the goats.
grade 1
clearance 3
cars 4
stock 4 5 1 0
station 2 0
summit D2
ground 1 2 2 5
ground 0 0 1 5
ground 1 3 3 4
valley Goats 88
story Mind the goats.
grade 1
clearance 3
cars 4
stock 4 5 1 0
station 2 0
summit D2
ground 1 2 2 5
ground 0 0 1 5
ground 1 3 3 4
valley Goats 89
story Mind the goats.
grade 1
clearance 3
cars 4
stock 4 5 1 0
station 2 0
summit D2
ground 1 2 2 5
ground 0 0 1 5
ground 1 3 3 4
valley Goats 90
story Mind the goats.
grade 1
clearance 3
cars 4
stock 4 5 1 0
station 2 0
summit D2
ground 1 2 2 5
ground 0 0 1 5
ground 1 3 3 4
valley Goats 91
story Mind the goats.
grade 1
clearance 3
cars 4
stock 4 5 1 0
station 2 0
summit D2
ground 1 2 2 5
ground 0 0 1 5
ground 1 3 3 4
