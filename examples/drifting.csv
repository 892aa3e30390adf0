volts,order,height,spectrum
1,-1,170.8,a
1,0,642.8,a
1,1,170.9,a
1,3,-0.1,a
2,-1,272.4,b
2,0,79.5,b
2,1,283.9,b
2,3,9.6,b
3,-1,206.1,c
3,0,34.9,c
3,1,203.4,c
3,3,82.6,c
