time_us,CORE,IO
0,0,0
100,20,0
200,880,0
300,900,10
400,900,300
500,900,1700
600,900,3000
700,900,3300
800,900,3300
