0,revised,0
1,revised,7
2,revised,14
3,revised,21
4,revised,28
5,revised,35
6,revised,42
7,revised,49
8,revised,56
9,revised,63
10,revised,70
11,revised,77
12,revised,84
13,revised,91
14,revised,98
15,revised,105
16,revised,112
17,revised,119
18,revised,126
19,revised,133
20,revised,140
21,revised,147
22,revised,154
23,revised,161
24,revised,168
25,revised,175
26,revised,182
27,revised,189
28,revised,196
29,revised,203
30,revised,210
31,revised,217
32,revised,224
33,revised,231
34,revised,238
35,revised,245
36,revised,252
37,revised,259
38,revised,266
39,revised,273
40,revised,280
41,revised,287
42,revised,294
43,revised,301
44,revised,308
45,revised,315
46,revised,322
47,revised,329
48,revised,336
49,revised,343
50,revised,350
51,revised,357
52,revised,364
53,revised,371
54,revised,378
55,revised,385
56,revised,392
57,revised,399
58,revised,406
59,revised,413
60,revised,420
61,revised,427
62,revised,434
63,revised,441
64,revised,448
65,revised,455
66,revised,462
67,revised,469
68,revised,476
69,revised,483
70,revised,490
71,revised,497
72,revised,504
73,revised,511
74,revised,518
75,revised,525
76,revised,532
77,revised,539
78,revised,546
79,revised,553
80,revised,560
81,revised,567
82,revised,574
83,revised,581
84,revised,588
85,revised,595
86,revised,602
87,revised,609
88,revised,616
89,revised,623
90,revised,630
91,revised,637
92,revised,644
93,revised,651
94,revised,658
95,revised,665
96,revised,672
97,revised,679
98,revised,686
99,revised,693
100,revised,700
101,revised,707
102,revised,714
103,revised,721
104,revised,728
105,revised,735
106,revised,742
107,revised,749
108,revised,756
109,revised,763
110,revised,770
111,revised,777
112,revised,784
113,revised,791
114,revised,798
115,revised,805
116,revised,812
117,revised,819
118,revised,826
119,revised,833
120,revised,840
121,revised,847
122,revised,854
123,revised,861
124,revised,868
125,revised,875
126,revised,882
127,revised,889
128,revised,896
129,revised,903
130,revised,910
131,revised,917
132,revised,924
133,revised,931
134,revised,938
135,revised,945
136,revised,952
137,revised,959
138,revised,966
139,revised,973
140,revised,980
141,revised,987
142,revised,994
143,revised,1001
144,revised,1008
145,revised,1015
146,revised,1022
147,revised,1029
148,revised,1036
149,revised,1043
150,revised,1050
151,revised,1057
152,revised,1064
153,revised,1071
154,revised,1078
155,revised,1085
156,revised,1092
157,revised,1099
158,revised,1106
159,revised,1113
160,revised,1120
161,revised,1127
162,revised,1134
163,revised,1141
164,revised,1148
165,revised,1155
166,revised,1162
167,revised,1169
168,revised,1176
169,revised,1183
170,revised,1190
171,revised,1197
172,revised,1204
173,revised,1211
174,revised,1218
175,revised,1225
176,revised,1232
177,revised,1239
178,revised,1246
179,revised,1253
180,revised,1260
181,revised,1267
182,revised,1274
183,revised,1281
184,revised,1288
185,revised,1295
186,revised,1302
187,revised,1309
188,revised,1316
189,revised,1323
190,revised,1330
191,revised,1337
192,revised,1344
193,revised,1351
194,revised,1358
195,revised,1365
196,revised,1372
197,revised,1379
198,revised,1386
199,revised,1393
