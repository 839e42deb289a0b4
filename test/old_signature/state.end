
485162555 2762 7 2 2394
