
1904023900 2634 6 2 2262
