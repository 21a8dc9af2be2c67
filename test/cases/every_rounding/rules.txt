duty in USD
round conversions to 0.1 half-up
round customs values to 1 half-even
round charges to 0.01 down
round line duty to 0.25 up
round shipment duty to 1 half-down
