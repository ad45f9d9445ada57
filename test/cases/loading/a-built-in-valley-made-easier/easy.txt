valley Pigtail Knoll
story Wind once around the knoll, and bridge your own track.
grade 1
clearance 2
cars 4
stock 4 4 1 0
station 3 0
summit D4
ground 7 6 6 7 9
ground 4 4 3 5 7
ground 0 1 2 3 6
ground 3 6 7 8 7
ground 6 7 7 7 6
