
2474474232 4132 5 3 3921
