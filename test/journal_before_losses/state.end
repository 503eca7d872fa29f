
4237201210 3149 11 2 2335
