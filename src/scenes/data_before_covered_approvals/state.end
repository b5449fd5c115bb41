
1507672397 5904 15 2 1742
