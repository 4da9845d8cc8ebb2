
432499855 3536 5 3 3365
