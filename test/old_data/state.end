
552542131 11207 21 2 5996
