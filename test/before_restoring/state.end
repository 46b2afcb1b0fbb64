
1716355956 11276 9 2 2395
