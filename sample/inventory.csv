asset,price,haircut_percent,funding_bps,available,eligible,group
USD,1,0,45,2000000,yes,
CORP-2031,982.50,8,30,0,yes,CORP
UST-2029,995.15625,2,12,5000,yes,GOV
UST-2036,961.25,4,15,4000,yes,GOV
HY-2030,870,25,2,9000,no,CORP
