0,raw,0
1,raw,7
2,raw,14
3,raw,21
4,raw,28
5,raw,35
6,raw,42
7,raw,49
8,raw,56
9,raw,63
10,raw,70
11,raw,77
12,raw,84
13,raw,91
14,raw,98
15,raw,105
16,raw,112
17,raw,119
18,raw,126
19,raw,133
20,raw,140
21,raw,147
22,raw,154
23,raw,161
24,raw,168
25,raw,175
26,raw,182
27,raw,189
28,raw,196
29,raw,203
30,raw,210
31,raw,217
32,raw,224
33,raw,231
34,raw,238
35,raw,245
36,raw,252
37,raw,259
38,raw,266
39,raw,273
40,raw,280
41,raw,287
42,raw,294
43,raw,301
44,raw,308
45,raw,315
46,raw,322
47,raw,329
48,raw,336
49,raw,343
50,raw,350
51,raw,357
52,raw,364
53,raw,371
54,raw,378
55,raw,385
56,raw,392
57,raw,399
58,raw,406
59,raw,413
60,raw,420
61,raw,427
62,raw,434
63,raw,441
64,raw,448
65,raw,455
66,raw,462
67,raw,469
68,raw,476
69,raw,483
70,raw,490
71,raw,497
72,raw,504
73,raw,511
74,raw,518
75,raw,525
76,raw,532
77,raw,539
78,raw,546
79,raw,553
80,raw,560
81,raw,567
82,raw,574
83,raw,581
84,raw,588
85,raw,595
86,raw,602
87,raw,609
88,raw,616
89,raw,623
90,raw,630
91,raw,637
92,raw,644
93,raw,651
94,raw,658
95,raw,665
96,raw,672
97,raw,679
98,raw,686
99,raw,693
100,raw,700
101,raw,707
102,raw,714
103,raw,721
104,raw,728
105,raw,735
106,raw,742
107,raw,749
108,raw,756
109,raw,763
110,raw,770
111,raw,777
112,raw,784
113,raw,791
114,raw,798
115,raw,805
116,raw,812
117,raw,819
118,raw,826
119,raw,833
120,raw,840
121,raw,847
122,raw,854
123,raw,861
124,raw,868
125,raw,875
126,raw,882
127,raw,889
128,raw,896
129,raw,903
130,raw,910
131,raw,917
132,raw,924
133,raw,931
134,raw,938
135,raw,945
136,raw,952
137,raw,959
138,raw,966
139,raw,973
140,raw,980
141,raw,987
142,raw,994
143,raw,1001
144,raw,1008
145,raw,1015
146,raw,1022
147,raw,1029
148,raw,1036
149,raw,1043
150,raw,1050
151,raw,1057
152,raw,1064
153,raw,1071
154,raw,1078
155,raw,1085
156,raw,1092
157,raw,1099
158,raw,1106
159,raw,1113
160,raw,1120
161,raw,1127
162,raw,1134
163,raw,1141
164,raw,1148
165,raw,1155
166,raw,1162
167,raw,1169
168,raw,1176
169,raw,1183
170,raw,1190
171,raw,1197
172,raw,1204
173,raw,1211
174,raw,1218
175,raw,1225
176,raw,1232
177,raw,1239
178,raw,1246
179,raw,1253
180,raw,1260
181,raw,1267
182,raw,1274
183,raw,1281
184,raw,1288
185,raw,1295
186,raw,1302
187,raw,1309
188,raw,1316
189,raw,1323
190,raw,1330
191,raw,1337
192,raw,1344
193,raw,1351
194,raw,1358
195,raw,1365
196,raw,1372
197,raw,1379
198,raw,1386
199,raw,1393
