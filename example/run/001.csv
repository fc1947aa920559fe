time_us,CORE,IO
0,0,0
100,80,0
200,450,0
300,820,10
400,900,300
500,900,1700
600,895,3000
700,900,3300
800,905,3300
