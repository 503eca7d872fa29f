
3649894442 4473 20 2 2490
