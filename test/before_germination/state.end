
3273350321 5944 11 2 4239
