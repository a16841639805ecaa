Geography,Fishing,Logging,Brewing,Mining,Utilities,Total
Newfoundland and Labrador,212,31,14,x,x,273
Prince Edward Island,187,12,11,x,x,212
Nova Scotia,640,118,x,x,x,776
New Brunswick,395,204,23,17,12,651
Quebec,171,912,186,143,58,1470
Ontario,64,577,241,268,194,1344
Manitoba,x,x,x,26,15,62
Saskatchewan,x,48,x,87,33,176
Alberta,x,x,92,310,121,534
British Columbia,428,1306,178,254,76,2242
Total,2109,3225,760,1123,523,7740
