volts,order,height
0,0,981.6
2.2,0,41.2
