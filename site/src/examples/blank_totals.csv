Geography,Mining,Airlines,Hotels,Retail,Total
Yukon,41,x,x,164,222
Northwest Territories,x,x,x,139,157
Nunavut,x,x,21,88,x
Total,x,18,34,391,x
