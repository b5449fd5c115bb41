
2650214510 5209 10 2 1741
