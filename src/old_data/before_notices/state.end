
3807769727 7182 18 2 4023
