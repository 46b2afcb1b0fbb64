
31379223 5202 8 2 2515
