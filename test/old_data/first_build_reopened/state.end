
308634888 7923 13 3 3733
