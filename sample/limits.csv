group,max_percent
GOV,60
CORP,45
