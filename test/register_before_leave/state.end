
3559523954 28029 44 2 4929
