
149924440 17055 22 2 5538
