age = 17
