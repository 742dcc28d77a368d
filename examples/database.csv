throttle_percent,bandwidth_mbps,dirty_pages_per_sec
0,5000,391800
20,5000,301600
40,5000,208900
60,5000,129800
80,5000,59700
99,5000,12200
0,10000,420000
20,10000,333500
40,10000,225500
60,10000,138000
80,10000,66300
99,10000,13600
0,25000,492600
20,25000,364300
40,25000,257500
60,25000,153200
80,25000,72500
99,25000,15600
