duty in USD
