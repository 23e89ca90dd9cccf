label,depth,age
Top,0,-70
HM-1,62,1040
HM-2,148,2950
HM-8,190,6120
HM-3,236,5480
HM-4,318,7900
HM-5,402,10350
HM-6,456,12050
HM-7,528,14400
