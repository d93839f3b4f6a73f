2000.1
