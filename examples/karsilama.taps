# 2+2+2+3, tapped from the third beat of a bar while the band speeds up
1.201
1.630
2.241
2.674
3.081
3.496
4.135
4.535
4.945
5.363
5.981
6.380
6.793
7.187
7.800
8.204
8.600
9.001
9.602
10.013
10.413
10.809
11.407
11.792
12.196
12.592
13.184
13.563
13.956
14.332
14.926
15.299
15.691
16.095
16.644
17.050
17.428
17.803
18.377
18.755
19.136
19.501
20.060
20.433
20.803
21.181
21.730
22.114
22.458
22.831
23.381
23.736
24.131
24.459
25.018
25.376
25.752
26.081
26.640
26.981
27.340
27.690
28.228
28.565
28.924
29.276
29.810
30.122
30.499
30.839
31.343
31.691
