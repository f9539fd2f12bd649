
1973993786 26257 63 2 4098
