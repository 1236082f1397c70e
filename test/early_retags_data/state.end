
3864125736 9479 14 2 6563
