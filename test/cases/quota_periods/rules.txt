duty in USD
round freight shares to 0.01
round split values to 0.01
round line duty to 0.01 half-up
