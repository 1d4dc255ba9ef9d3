week,capacity
1,2
2,0
3,1
4,3
5,1
