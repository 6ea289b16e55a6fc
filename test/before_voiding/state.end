
2641372525 11188 25 2 4718
