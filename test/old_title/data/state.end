
3902166312 6305 17 2 5324
