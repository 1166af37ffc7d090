farmer,walk,time,latitude,longitude,accuracy
amina,march,2026-03-14T09:30:00+03:00,-0.300223,36.069731,6
amina,march,2026-03-14T09:30:04+03:00,-0.300197,36.069761,3
amina,march,2026-03-14T09:30:08+03:00,-0.300161,36.069786,3
amina,march,2026-03-14T09:30:12+03:00,-0.300134,36.069833,5
amina,march,2026-03-14T09:30:16+03:00,-0.300125,36.069867,5
amina,march,2026-03-14T09:30:20+03:00,-0.300071,36.069902,5
amina,march,2026-03-14T09:30:24+03:00,-0.300060,36.069934,5
amina,march,2026-03-14T09:30:28+03:00,-0.300016,36.069963,5
amina,march,2026-03-14T09:30:32+03:00,-0.299996,36.070007,6
amina,march,2026-03-14T09:30:36+03:00,-0.300000,36.070038,6
amina,march,2026-03-14T09:30:40+03:00,-0.299985,36.070080,5
amina,march,2026-03-14T09:30:44+03:00,-0.300000,36.070130,5
amina,march,2026-03-14T09:30:48+03:00,-0.300006,36.070170,6
amina,march,2026-03-14T09:30:52+03:00,-0.299998,36.070203,6
amina,march,2026-03-14T09:30:56+03:00,-0.299995,36.070252,3
amina,march,2026-03-14T09:31:00+03:00,-0.299997,36.070296,5
amina,march,2026-03-14T09:31:04+03:00,-0.300001,36.070323,5
amina,march,2026-03-14T09:31:08+03:00,-0.299993,36.070379,3
amina,march,2026-03-14T09:31:12+03:00,-0.299998,36.070411,6
amina,march,2026-03-14T09:31:16+03:00,-0.299994,36.070455,5
amina,march,2026-03-14T09:31:20+03:00,-0.300003,36.071573,5
amina,march,2026-03-14T09:31:24+03:00,-0.299999,36.070541,4
amina,march,2026-03-14T09:31:28+03:00,-0.299947,36.070538,4
amina,march,2026-03-14T09:31:32+03:00,-0.299899,36.070550,5
amina,march,2026-03-14T09:31:36+03:00,-0.299864,36.070537,3
amina,march,2026-03-14T09:31:40+03:00,-0.299829,36.070551,5
amina,march,2026-03-14T09:31:44+03:00,-0.299773,36.070544,4
amina,march,2026-03-14T09:31:48+03:00,-0.299735,36.070540,3
amina,march,2026-03-14T09:31:52+03:00,-0.299679,36.070538,6
amina,march,2026-03-14T09:31:56+03:00,-0.299634,36.070538,4
amina,march,2026-03-14T09:32:00+03:00,-0.299637,36.070539,3
amina,march,2026-03-14T09:32:04+03:00,-0.299637,36.070533,5
amina,march,2026-03-14T09:32:08+03:00,-0.299638,36.070547,6
amina,march,2026-03-14T09:32:12+03:00,-0.299639,36.070546,4
amina,march,2026-03-14T09:32:16+03:00,-0.299637,36.070541,4
amina,march,2026-03-14T09:32:20+03:00,-0.299648,36.070525,3
amina,march,2026-03-14T09:32:24+03:00,-0.299641,36.070531,5
amina,march,2026-03-14T09:32:28+03:00,-0.299638,36.070542,5
amina,march,2026-03-14T09:32:32+03:00,-0.299645,36.070540,4
amina,march,2026-03-14T09:32:36+03:00,-0.299638,36.070534,6
amina,march,2026-03-14T09:32:40+03:00,-0.299638,36.070535,6
amina,march,2026-03-14T09:32:44+03:00,-0.299625,36.070539,4
amina,march,2026-03-14T09:32:48+03:00,-0.299638,36.070537,5
amina,march,2026-03-14T09:32:52+03:00,-0.299631,36.070539,4
amina,march,2026-03-14T09:32:56+03:00,-0.299636,36.070535,5
amina,march,2026-03-14T09:33:00+03:00,-0.299634,36.070511,3
amina,march,2026-03-14T09:33:04+03:00,-0.299639,36.070462,3
amina,march,2026-03-14T09:33:08+03:00,-0.299638,36.070412,4
amina,march,2026-03-14T09:33:12+03:00,-0.299642,36.070381,4
amina,march,2026-03-14T09:33:16+03:00,-0.299630,36.070327,5
amina,march,2026-03-14T09:33:20+03:00,-0.299645,36.070293,5
amina,march,2026-03-14T09:33:24+03:00,-0.299633,36.070245,6
amina,march,2026-03-14T09:33:28+03:00,-0.299631,36.070222,4
amina,march,2026-03-14T09:33:32+03:00,-0.299635,36.070179,4
amina,march,2026-03-14T09:33:36+03:00,-0.299643,36.070125,3
amina,march,2026-03-14T09:33:40+03:00,-0.299645,36.070089,6
amina,march,2026-03-14T09:33:44+03:00,-0.299643,36.070032,6
amina,march,2026-03-14T09:33:48+03:00,-0.299638,36.070000,4
amina,march,2026-03-14T09:33:52+03:00,-0.299682,36.070013,3
amina,march,2026-03-14T09:33:56+03:00,-0.299722,36.069991,6
amina,march,2026-03-14T09:34:00+03:00,-0.299779,36.070006,4
amina,march,2026-03-14T09:34:04+03:00,-0.299812,36.070005,6
amina,march,2026-03-14T09:34:08+03:00,-0.299868,36.070006,3
amina,march,2026-03-14T09:34:12+03:00,-0.299908,36.070008,6
amina,march,2026-03-14T09:34:16+03:00,-0.299957,36.069996,4
amina,march,2026-03-14T09:34:20+03:00,-0.299999,36.070002,3
amina,march,2026-03-14T09:34:24+03:00,-0.299994,36.070040,3
amina,march,2026-03-14T09:34:28+03:00,-0.299996,36.070090,6
amina,march,2026-03-14T09:34:32+03:00,-0.299983,36.070129,6
amina,march,2026-03-14T09:34:36+03:00,-0.299993,36.070167,6
amina,march,2026-03-14T09:34:40+03:00,-0.299998,36.070210,5
amina,march,2026-03-14T09:34:44+03:00,-0.300001,36.070242,6
amina,march,2026-03-14T09:34:48+03:00,-0.299995,36.070302,4
amina,march,2026-03-14T09:34:52+03:00,-0.300011,36.070322,6
amina,march,2026-03-14T09:34:56+03:00,-0.299995,36.070363,4
amina,march,2026-03-14T09:35:00+03:00,-0.299997,36.070412,4
amina,march,2026-03-14T09:35:04+03:00,-0.299989,36.070450,5
amina,march,2026-03-14T09:35:08+03:00,-0.300004,36.070484,4
amina,march,2026-03-14T09:35:12+03:00,-0.300000,36.070544,3
amina,march,2026-03-14T09:35:16+03:00,-0.299954,36.070529,6
amina,march,2026-03-14T09:35:20+03:00,-0.299911,36.070531,6
amina,march,2026-03-14T09:35:24+03:00,-0.299869,36.070542,4
amina,march,2026-03-14T09:35:28+03:00,-0.299820,36.070548,3
amina,march,2026-03-14T09:35:32+03:00,-0.299777,36.070535,6
amina,march,2026-03-14T09:35:36+03:00,-0.299737,36.070541,6
amina,march,2026-03-14T09:35:40+03:00,-0.299688,36.070534,4
amina,march,2026-03-14T09:35:44+03:00,-0.299630,36.070539,5
amina,march,2026-03-14T09:35:48+03:00,-0.299636,36.070499,4
amina,march,2026-03-14T09:35:52+03:00,-0.299646,36.070452,5
amina,march,2026-03-14T09:35:56+03:00,-0.299642,36.070420,5
amina,march,2026-03-14T09:36:00+03:00,-0.299650,36.070367,3
amina,march,2026-03-14T09:36:04+03:00,-0.299630,36.070320,4
amina,march,2026-03-14T09:36:08+03:00,-0.299633,36.070287,4
amina,march,2026-03-14T09:36:12+03:00,-0.299637,36.070248,3
amina,march,2026-03-14T09:36:16+03:00,-0.299640,36.070197,3
amina,march,2026-03-14T09:36:20+03:00,-0.299649,36.070169,3
amina,march,2026-03-14T09:36:24+03:00,-0.299631,36.070129,6
amina,march,2026-03-14T09:36:28+03:00,-0.299655,36.070072,3
amina,march,2026-03-14T09:36:32+03:00,-0.299655,36.070043,3
amina,march,2026-03-14T09:36:36+03:00,-0.299632,36.070003,4
amina,march,2026-03-14T09:36:40+03:00,-0.299692,36.069991,5
amina,march,2026-03-14T09:36:44+03:00,-0.299736,36.070006,4
amina,march,2026-03-14T09:36:48+03:00,-0.299780,36.070008,5
amina,march,2026-03-14T09:36:52+03:00,-0.299811,36.069993,6
amina,march,2026-03-14T09:36:56+03:00,-0.299868,36.070005,6
amina,march,2026-03-14T09:37:00+03:00,-0.299911,36.070005,6
amina,march,2026-03-14T09:37:04+03:00,-0.299954,36.069999,4
amina,march,2026-03-14T09:37:08+03:00,-0.300004,36.070006,5
amina,march,2026-03-14T09:37:12+03:00,-0.300025,36.069961,3
amina,march,2026-03-14T09:37:16+03:00,-0.300055,36.069934,5
amina,march,2026-03-14T09:37:20+03:00,-0.300088,36.069895,3
amina,march,2026-03-14T09:37:24+03:00,-0.300120,36.069866,6
amina,march,2026-03-14T09:37:28+03:00,-0.300148,36.069840,4
amina,march,2026-03-14T09:37:32+03:00,-0.300171,36.069800,4
amina,march,2026-03-14T09:37:36+03:00,-0.300199,36.069768,5
amina,march,2026-03-14T09:37:40+03:00,-0.300226,36.069735,3
otieno,march,2026-03-15T09:30:00+03:00,-0.299985,36.070543,3
otieno,march,2026-03-15T09:30:04+03:00,-0.299998,36.070581,5
otieno,march,2026-03-15T09:30:08+03:00,-0.300006,36.070614,4
otieno,march,2026-03-15T09:30:12+03:00,-0.300009,36.070660,4
otieno,march,2026-03-15T09:30:16+03:00,-0.300007,36.070710,5
otieno,march,2026-03-15T09:30:20+03:00,-0.300010,36.070740,4
otieno,march,2026-03-15T09:30:24+03:00,-0.300000,36.070780,5
otieno,march,2026-03-15T09:30:28+03:00,-0.300000,36.070822,4
otieno,march,2026-03-15T09:30:32+03:00,-0.299989,36.070872,6
otieno,march,2026-03-15T09:30:36+03:00,-0.300001,36.070901,6
otieno,march,2026-03-15T09:30:40+03:00,-0.299994,36.070944,6
otieno,march,2026-03-15T09:30:44+03:00,-0.300001,36.070993,3
otieno,march,2026-03-15T09:30:48+03:00,-0.299950,36.070996,3
otieno,march,2026-03-15T09:30:52+03:00,-0.299911,36.071017,3
otieno,march,2026-03-15T09:30:56+03:00,-0.299873,36.071023,6
otieno,march,2026-03-15T09:31:00+03:00,-0.299846,36.071040,6
otieno,march,2026-03-15T09:31:04+03:00,-0.299802,36.071054,6
otieno,march,2026-03-15T09:31:08+03:00,-0.299759,36.071054,4
otieno,march,2026-03-15T09:31:12+03:00,-0.299718,36.071074,5
otieno,march,2026-03-15T09:31:16+03:00,-0.299675,36.071075,6
otieno,march,2026-03-15T09:31:20+03:00,-0.299678,36.071035,4
otieno,march,2026-03-15T09:31:24+03:00,-0.299657,36.070995,5
otieno,march,2026-03-15T09:31:28+03:00,-0.299670,36.070955,5
otieno,march,2026-03-15T09:31:32+03:00,-0.299658,36.070913,4
otieno,march,2026-03-15T09:31:36+03:00,-0.299657,36.070881,3
otieno,march,2026-03-15T09:31:40+03:00,-0.299646,36.070823,5
otieno,march,2026-03-15T09:31:44+03:00,-0.299636,36.070791,3
otieno,march,2026-03-15T09:31:48+03:00,-0.299628,36.070738,4
otieno,march,2026-03-15T09:31:52+03:00,-0.299619,36.070714,5
otieno,march,2026-03-15T09:31:56+03:00,-0.299627,36.070666,5
otieno,march,2026-03-15T09:32:00+03:00,-0.299595,36.070635,3
otieno,march,2026-03-15T09:32:04+03:00,-0.299598,36.070585,5
otieno,march,2026-03-15T09:32:08+03:00,-0.299594,36.070538,3
otieno,march,2026-03-15T09:32:12+03:00,-0.299633,36.070549,4
otieno,march,2026-03-15T09:32:16+03:00,-0.299664,36.070531,5
otieno,march,2026-03-15T09:32:20+03:00,-0.299720,36.070541,6
otieno,march,2026-03-15T09:32:24+03:00,-0.299761,36.070535,4
otieno,march,2026-03-15T09:32:28+03:00,-0.299788,36.070524,5
otieno,march,2026-03-15T09:32:32+03:00,-0.299839,36.070534,4
otieno,march,2026-03-15T09:32:36+03:00,-0.299884,36.070537,4
otieno,march,2026-03-15T09:32:40+03:00,-0.299912,36.070541,6
otieno,march,2026-03-15T09:32:44+03:00,-0.299961,36.070544,6
otieno,march,2026-03-15T09:32:48+03:00,-0.300004,36.070553,6
wanjiru,march,2026-03-16T09:30:00+03:00,-0.299449,36.069996,5
wanjiru,march,2026-03-16T09:30:04+03:00,-0.299455,36.070040,6
wanjiru,march,2026-03-16T09:30:36+03:00,-0.299452,36.070367,4
wanjiru,march,2026-03-16T09:30:40+03:00,-0.299461,36.070404,4
wanjiru,march,2026-03-16T09:30:44+03:00,-0.299464,36.070442,5
wanjiru,march,2026-03-16T09:30:48+03:00,-0.299424,36.070443,6
wanjiru,march,2026-03-16T09:30:52+03:00,-0.299376,36.070450,3
wanjiru,march,2026-03-16T09:30:56+03:00,-0.299316,36.070431,4
wanjiru,march,2026-03-16T09:31:00+03:00,-0.299272,36.070455,3
wanjiru,march,2026-03-16T09:31:04+03:00,-0.299220,36.070462,5
wanjiru,march,2026-03-16T09:31:08+03:00,-0.299192,36.070455,4
wanjiru,march,2026-03-16T09:31:12+03:00,-0.299142,36.070451,4
wanjiru,march,2026-03-16T09:31:16+03:00,-0.299102,36.070458,4
wanjiru,march,2026-03-16T09:31:20+03:00,-0.299100,36.070406,5
wanjiru,march,2026-03-16T09:31:24+03:00,-0.299103,36.070361,5
wanjiru,march,2026-03-16T09:31:28+03:00,-0.299096,36.070330,4
wanjiru,march,2026-03-16T09:31:32+03:00,-0.299095,36.070288,4
wanjiru,march,2026-03-16T09:31:36+03:00,-0.299112,36.070238,3
wanjiru,march,2026-03-16T09:31:40+03:00,-0.299100,36.070202,6
wanjiru,march,2026-03-16T09:31:44+03:00,-0.299093,36.070167,4
wanjiru,march,2026-03-16T09:31:48+03:00,-0.299090,36.070116,6
wanjiru,march,2026-03-16T09:31:52+03:00,-0.299097,36.070076,6
wanjiru,march,2026-03-16T09:31:56+03:00,-0.299105,36.070046,3
wanjiru,march,2026-03-16T09:32:00+03:00,-0.299090,36.070002,5
wanjiru,march,2026-03-16T09:32:04+03:00,-0.299133,36.070001,4
wanjiru,march,2026-03-16T09:32:08+03:00,-0.299190,36.070009,6
wanjiru,march,2026-03-16T09:32:12+03:00,-0.299224,36.069994,4
wanjiru,march,2026-03-16T09:32:16+03:00,-0.299271,36.070002,4
wanjiru,march,2026-03-16T09:32:20+03:00,-0.299321,36.070003,5
wanjiru,march,2026-03-16T09:32:24+03:00,-0.299376,36.070005,6
wanjiru,march,2026-03-16T09:32:28+03:00,-0.299418,36.070014,6
wanjiru,march,2026-03-16T09:32:32+03:00,-0.299440,36.070011,6
amina,june,2026-06-14T09:30:00+03:00,-0.299999,36.070000,4
amina,june,2026-06-14T09:30:04+03:00,-0.299997,36.070033,6
amina,june,2026-06-14T09:30:08+03:00,-0.299994,36.070086,3
amina,june,2026-06-14T09:30:12+03:00,-0.300004,36.070133,3
amina,june,2026-06-14T09:30:16+03:00,-0.299992,36.070173,5
amina,june,2026-06-14T09:30:20+03:00,-0.300006,36.070204,3
amina,june,2026-06-14T09:30:24+03:00,-0.299997,36.070251,4
amina,june,2026-06-14T09:30:28+03:00,-0.300002,36.070294,5
amina,june,2026-06-14T09:30:32+03:00,-0.299990,36.070340,5
amina,june,2026-06-14T09:30:36+03:00,-0.299995,36.070384,5
amina,june,2026-06-14T09:30:40+03:00,-0.299994,36.070423,3
amina,june,2026-06-14T09:30:44+03:00,-0.300002,36.070460,4
amina,june,2026-06-14T09:30:48+03:00,-0.300000,36.070496,3
amina,june,2026-06-14T09:30:52+03:00,-0.300006,36.070557,4
amina,june,2026-06-14T09:30:56+03:00,-0.299992,36.070599,3
amina,june,2026-06-14T09:31:00+03:00,-0.299956,36.070587,3
amina,june,2026-06-14T09:31:04+03:00,-0.299911,36.070592,4
amina,june,2026-06-14T09:31:08+03:00,-0.299866,36.070588,3
amina,june,2026-06-14T09:31:12+03:00,-0.299807,36.070589,5
amina,june,2026-06-14T09:31:16+03:00,-0.299767,36.070595,5
amina,june,2026-06-14T09:31:20+03:00,-0.299731,36.070583,3
amina,june,2026-06-14T09:31:24+03:00,-0.299687,36.070597,6
amina,june,2026-06-14T09:31:28+03:00,-0.299637,36.070598,5
amina,june,2026-06-14T09:31:32+03:00,-0.299635,36.070557,3
amina,june,2026-06-14T09:31:36+03:00,-0.299649,36.070512,3
amina,june,2026-06-14T09:31:40+03:00,-0.299626,36.070463,4
amina,june,2026-06-14T09:31:44+03:00,-0.299642,36.070425,3
amina,june,2026-06-14T09:31:48+03:00,-0.299638,36.070382,3
amina,june,2026-06-14T09:31:52+03:00,-0.299640,36.070346,6
amina,june,2026-06-14T09:31:56+03:00,-0.299635,36.070303,5
amina,june,2026-06-14T09:32:00+03:00,-0.299646,36.070250,3
amina,june,2026-06-14T09:32:04+03:00,-0.299640,36.070211,6
amina,june,2026-06-14T09:32:08+03:00,-0.299641,36.070182,5
amina,june,2026-06-14T09:32:12+03:00,-0.299639,36.070118,4
amina,june,2026-06-14T09:32:16+03:00,-0.299640,36.070082,3
amina,june,2026-06-14T09:32:20+03:00,-0.299639,36.070042,3
amina,june,2026-06-14T09:32:24+03:00,-0.299646,36.070001,6
amina,june,2026-06-14T09:32:28+03:00,-0.299692,36.070001,4
amina,june,2026-06-14T09:32:32+03:00,-0.299730,36.069992,4
amina,june,2026-06-14T09:32:36+03:00,-0.299775,36.070007,6
amina,june,2026-06-14T09:32:40+03:00,-0.299819,36.070008,3
amina,june,2026-06-14T09:32:44+03:00,-0.299868,36.069993,4
amina,june,2026-06-14T09:32:48+03:00,-0.299901,36.069999,6
amina,june,2026-06-14T09:32:52+03:00,-0.299956,36.070004,4
amina,june,2026-06-14T09:32:56+03:00,-0.299995,36.069998,5
