
1600715811 9287 19 2 4287
