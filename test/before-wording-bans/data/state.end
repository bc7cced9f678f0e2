
4176042482 18172 53 2 4926
