Geography,Bakeries,Dairies,Wineries,Distilleries,Total
Quebec,884,121,96,52,1153
Ontario,1310,147,203,61,1721
Manitoba,102,x,x,x,126
Saskatchewan,77,x,x,x,100
Alberta,391,x,x,x,415
British Columbia,642,58,287,74,1061
Total,3406,350,608,212,4576
