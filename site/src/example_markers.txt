M1   99.412  200.655  50.912
M2   99.688  204.231  51.340
M3  102.874  204.618  51.105
M4  106.493  203.702  50.768
M5  106.310  199.774  51.221
M6  102.655  199.438  50.984
