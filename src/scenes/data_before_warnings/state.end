
3514506813 2385 8 2 1742
