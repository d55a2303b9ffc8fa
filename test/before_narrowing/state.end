
3904221368 14955 35 2 4165
