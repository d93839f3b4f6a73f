lost
