# Not finished
valley Goat Pass
story Mind the goats.
