duty in USD
round conversions to 0.01 half-up
round freight shares to 0.01
round split values to 0.01
round line duty to 0.01 half-up
