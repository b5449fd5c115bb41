
3009904561 2678 9 2 1814
