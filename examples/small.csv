seedling,fruit,m1,m2,m3,m4,m5,m6,m7,m8
,,1,1,1,1,1,1,1,1
,,0,10,20,30,40,50,60,70
S1,white,B,B,B,B,B,B,B,B
S2,white,A,A,A,B,B,B,B,B
S3,white,B,B,B,B,-,A,A,A
S4,red,A,A,A,B,A,A,A,A
S5,red,B,B,A,A,A,A,A,A
S6,red,A,A,A,A,A,A,B,B
S7,-,A,A,-,-,B,B,B,B
