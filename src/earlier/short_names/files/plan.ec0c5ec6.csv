0,plan,0
1,plan,7
2,plan,14
3,plan,21
4,plan,28
5,plan,35
6,plan,42
7,plan,49
8,plan,56
9,plan,63
10,plan,70
11,plan,77
12,plan,84
13,plan,91
14,plan,98
15,plan,105
16,plan,112
17,plan,119
18,plan,126
19,plan,133
20,plan,140
21,plan,147
22,plan,154
23,plan,161
24,plan,168
25,plan,175
26,plan,182
27,plan,189
28,plan,196
29,plan,203
30,plan,210
31,plan,217
32,plan,224
33,plan,231
34,plan,238
35,plan,245
36,plan,252
37,plan,259
38,plan,266
39,plan,273
40,plan,280
41,plan,287
42,plan,294
43,plan,301
44,plan,308
45,plan,315
46,plan,322
47,plan,329
48,plan,336
49,plan,343
50,plan,350
51,plan,357
52,plan,364
53,plan,371
54,plan,378
55,plan,385
56,plan,392
57,plan,399
58,plan,406
59,plan,413
60,plan,420
61,plan,427
62,plan,434
63,plan,441
64,plan,448
65,plan,455
66,plan,462
67,plan,469
68,plan,476
69,plan,483
70,plan,490
71,plan,497
72,plan,504
73,plan,511
74,plan,518
75,plan,525
76,plan,532
77,plan,539
78,plan,546
79,plan,553
80,plan,560
81,plan,567
82,plan,574
83,plan,581
84,plan,588
85,plan,595
86,plan,602
87,plan,609
88,plan,616
89,plan,623
90,plan,630
91,plan,637
92,plan,644
93,plan,651
94,plan,658
95,plan,665
96,plan,672
97,plan,679
98,plan,686
99,plan,693
100,plan,700
101,plan,707
102,plan,714
103,plan,721
104,plan,728
105,plan,735
106,plan,742
107,plan,749
108,plan,756
109,plan,763
110,plan,770
111,plan,777
112,plan,784
113,plan,791
114,plan,798
115,plan,805
116,plan,812
117,plan,819
118,plan,826
119,plan,833
120,plan,840
121,plan,847
122,plan,854
123,plan,861
124,plan,868
125,plan,875
126,plan,882
127,plan,889
128,plan,896
129,plan,903
130,plan,910
131,plan,917
132,plan,924
133,plan,931
134,plan,938
135,plan,945
136,plan,952
137,plan,959
138,plan,966
139,plan,973
140,plan,980
141,plan,987
142,plan,994
143,plan,1001
144,plan,1008
145,plan,1015
146,plan,1022
147,plan,1029
148,plan,1036
149,plan,1043
150,plan,1050
151,plan,1057
152,plan,1064
153,plan,1071
154,plan,1078
155,plan,1085
156,plan,1092
157,plan,1099
158,plan,1106
159,plan,1113
160,plan,1120
161,plan,1127
162,plan,1134
163,plan,1141
164,plan,1148
165,plan,1155
166,plan,1162
167,plan,1169
168,plan,1176
169,plan,1183
170,plan,1190
171,plan,1197
172,plan,1204
173,plan,1211
174,plan,1218
175,plan,1225
176,plan,1232
177,plan,1239
178,plan,1246
179,plan,1253
180,plan,1260
181,plan,1267
182,plan,1274
183,plan,1281
184,plan,1288
185,plan,1295
186,plan,1302
187,plan,1309
188,plan,1316
189,plan,1323
190,plan,1330
191,plan,1337
192,plan,1344
193,plan,1351
194,plan,1358
195,plan,1365
196,plan,1372
197,plan,1379
198,plan,1386
199,plan,1393
