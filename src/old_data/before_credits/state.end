
163753471 9139 25 2 4380
