
1270164293 32517 93 2 4974
