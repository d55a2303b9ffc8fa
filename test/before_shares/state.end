
389219041 12903 26 2 4043
