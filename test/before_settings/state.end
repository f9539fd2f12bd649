
3944672493 7768 15 2 4138
