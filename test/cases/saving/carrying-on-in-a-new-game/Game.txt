# An older game
