85.5
