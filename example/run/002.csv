time_us,CORE,IO
0,0,0
100,80,300
200,450,1700
300,790,3000
400,900,3300
500,900,3300
600,720,3300
700,900,3300
800,900,3300
