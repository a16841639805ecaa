Geography,Fishing,Logging,Brewing,Mining,Total
Atlantic,1222,334,48,43,1647
.Prince Edward Island,187,12,x,x,216
.Nova Scotia,640,x,x,x,800
.New Brunswick,395,204,x,x,631
Quebec,171,912,186,143,1412
Prairies,42,391,126,423,982
.Manitoba,21,x,x,26,118
.Saskatchewan,12,x,x,87,159
.Alberta,9,294,92,310,705
Total,1435,1637,360,609,4041
