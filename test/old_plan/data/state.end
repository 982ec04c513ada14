
577185443 6720 19 2 5386
