
2897880842 5605 26 2 2128
