
4285925058 6975 20 2 4881
