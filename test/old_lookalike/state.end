
496438317 20082 41 2 6684
