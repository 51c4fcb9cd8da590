from,to,tick
0,10,0.01
10,100,0.05
100,,0.5
