Geography,Sawmills,Shipyards,Foundries,Refineries,Total
Nova Scotia,x,x,12,0,29
New Brunswick,x,x,15,11,39
Quebec,312,17,x,x,339
Ontario,198,37,x,x,250
British Columbia,274,65,29,13,381
Total,800,130,73,35,1038
