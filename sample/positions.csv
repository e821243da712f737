asset,quantity
USD,6000000
CORP-2031,4700
