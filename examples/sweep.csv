volts,order,height
0.5,-2,0.7
0.5,-1,51.2
0.5,0,889.2
0.5,1,51.1
0.5,2,1.6
1.2,-2,19.6
1.2,-1,231.3
1.2,0,502.8
1.2,1,224.5
1.2,2,18.4
2.0,-2,99.1
2.0,-1,337.3
2.0,0,97.9
2.0,1,341.4
2.0,2,102.0
3.1,-2,242.5
3.1,-1,153.2
3.1,0,42.3
3.1,1,151.1
3.1,2,228.9
