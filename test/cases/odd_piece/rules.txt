duty in USD
round freight shares to 1
