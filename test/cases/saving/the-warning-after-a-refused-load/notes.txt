Buy more track.
