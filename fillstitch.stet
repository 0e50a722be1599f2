// Turns outlined shapes into a run of embroidery stitches.
