# point horizontal zenith distance rod note

SETUP S1 14 July, entrance ledge
M1    166.7396   86.0986  2.988
M2    275.1205   63.4635  1.410
M3     24.0012   81.3061  2.603
M6    115.5095   86.4565  4.443
F101   87.5648  107.7335  2.340  0.30  deer antler tine
F102  115.1134  112.1676  2.183  0.10  hyena premolar
F103  119.2985  123.2605  1.492  0.10  coprolite
F104  130.5196  107.7266  2.583  0.00  charcoal
F105  116.3100  114.4459  2.026  0.10  skull fragment
F106  125.4829  105.0186  2.466  0.30  skull fragment
F107   93.1522  121.3013  1.805  0.00  burnt bone
F108  113.7181  117.0027  2.047  0.10  vertebra
F109  121.8961  104.6491  2.441  0.30  vertebra
F110  102.5754  109.2218  2.789  0.10  skull fragment
F111  122.6983  114.6456  2.302  0.00  flint scraper
F112  106.1030  112.2851  2.277  0.10  bear metapodial
F113  145.5575  107.5415  2.615  0.10  ibex horn core
F114  111.9898  115.7238  1.910  0.10  skull fragment
F115  123.0877  117.2345  2.082  0.10  skull fragment
F116  130.9736  112.9576  2.413  0.00  long bone shaft
F117  114.2845  106.3803  3.042  0.10  bear molar
F118  115.2422  113.3981  2.075  0.10  rib fragment
F119  100.9991  108.3863  2.814  0.10  bear canine
F184(1) 142.8347  110.7647  2.171  0.10  bear femur
F184(2) 130.0034  115.4817  2.045  0.10
F185(1) 130.5603  106.5577  2.946  0.10  bear tibia
F185(2) 125.4014  105.9689  3.161  0.10
M1    166.7512   86.0931  2.989  0.00  closing shot

SETUP S2 15 July, under the arch
M2    113.2646   81.4180  4.702
M3    155.3191   83.7253  4.257
M4    199.8071   88.5989  5.287
M6    310.9167   71.4957  1.085
F120  185.4965  116.2834  2.362  0.10  bear metapodial
F121  176.5301  104.4020  3.113  0.30  bear molar
F122  135.0492  117.2112  1.915  0.10  burnt bone
F123  160.3804  123.7471  1.557  0.00  bear mandible
F124  140.6062  110.6837  1.788  0.30  coprolite
F125  149.2770  106.0661  3.087  0.10  deer antler tine
F126  147.2448  108.1824  2.469  0.10  vertebra
F127  153.3214  109.5986  2.544  0.00  rib fragment
F128  162.4772  104.0761  2.843  0.30  skull fragment
F129  145.9714  107.3366  3.320  0.00  bear canine
F130  152.7888  118.9410  1.865  0.00  long bone shaft
F131  162.5702  121.0715  1.923  0.00  deer antler tine
F132  147.1656  112.4256  1.755  0.30  charcoal
F133  132.8852  109.0617  2.469  0.10  bear mandible
F134  166.1246  102.3608  3.329  0.30  skull fragment
F135  119.5624  120.1263  1.468  0.10  deer antler tine
F136  174.0833  109.3195  3.303  0.00  vertebra
F137  167.0278  112.5317  2.699  0.10  bear molar
F138  139.0598  110.9039  2.564  0.00  vertebra
F139  163.4419  115.0149  1.963  0.10  coprolite
F140  157.7974  123.1958  1.102  0.30  rib fragment
F141  124.1297  112.3424  1.963  0.10  ibex horn core
F186(1) 146.7673  107.4238  2.936  0.10  bear skull
F186(2) 149.6575  108.8472  2.907  0.10
F186(3) 153.1945  108.4716  3.027  0.10
F186(4) 155.0046  106.0643  3.249  0.10
F186(5) 152.7506  105.0848  3.263  0.10
F186(6) 148.0080  105.6249  3.115  0.10
F187(1) 229.5305  116.1629  2.221  0.10  bear humerus
F187(2) 222.1776  115.9476  2.580  0.10
M2    113.2581   81.4237  4.701  0.00  closing shot

SETUP S3 16 July, bear nest
M3    359.2578   73.4649  2.055
M4    143.9377   82.7510  1.963
M5    212.6993   80.5068  4.251
M6    261.9327   84.2488  4.522
M1    297.8409   86.2413  5.922
F142  269.7212  112.7403  2.156  0.10  rib fragment
F143  263.0295  104.2715  2.589  0.30  long bone shaft
F144  264.2979  104.0475  2.510  0.30  bear molar
F145  259.0186  115.5147  2.057  0.10  flint scraper
F146  248.0169  105.1410  3.091  0.10  vertebra
F147  253.3227  117.4134  1.744  0.10  vertebra
F148  274.6237  111.6944  2.388  0.10  bear phalanx
F149  289.7029  131.4529  1.271  0.10  hyena premolar
F150  243.4808  126.8604  1.453  0.10  vertebra
F151  249.1532  106.8132  2.605  0.10  flint flake
F152  192.5909  111.4131  2.008  0.30  flint flake
F153  269.5937  108.2940  2.834  0.00  vertebra
F154  228.1676  108.1796  2.317  0.30  rib fragment
F155  246.0333  110.6214  2.853  0.00  bear canine
F156  244.1830  112.0569  2.410  0.10  flint flake
F157  266.6916  101.0134  2.598  0.30  vertebra
F158  282.2228  118.5358  1.619  0.10  skull fragment
F159  254.7395  110.2118  2.496  0.10  bear phalanx
F160  249.8824  112.3997  2.685  0.00  hyena premolar
F161  241.0694  114.6478  2.432  0.00  skull fragment
F162  243.0570  112.1185  2.735  0.00  flint flake
F163  252.0135  120.4822  2.011  0.00  charcoal
F164  272.9370  124.5959  1.631  0.00  deer antler tine
F165  303.7569  123.8613  1.515  0.10  skull fragment
F188(1) 292.2801  154.5873  1.053  0.10  bear ulna
F188(2) 240.4433  159.4688  1.058  0.10
M3    359.2694   73.4570  2.055  0.00  closing shot

SETUP S4 17 July, east alcove
M3    244.9582   82.0112  4.577
M4    296.6877   85.6813  3.944
M5     12.1440   69.1646  2.117
F166  276.2013  114.8943  2.307  0.00  hyena premolar
F167  266.7503  104.2424  2.839  0.30  bear canine
F168  272.1522  105.3054  3.391  0.10  hyena premolar
F169  319.6336  121.7979  1.991  0.10  flint flake
F170  294.8305  108.2400  2.451  0.30  deer antler tine
F171  273.7807  109.1962  2.354  0.10  ibex horn core
F172  277.1108  107.8869  2.819  0.10  charcoal
F173  270.4102  109.4580  2.614  0.10  charcoal
F174  293.4018  108.9977  2.981  0.10  hyena premolar
F175  311.3865  114.4017  2.665  0.00  flint flake
F176  263.8570  117.9141  1.442  0.30  long bone shaft
F177  298.6535  120.4050  1.758  0.10  burnt bone
F178  297.0717  110.6765  2.027  0.30  deer antler tine

SETUP S5 18 July, the squeeze
M4    233.2138   80.4014  2.504
M5      8.4063   63.8360  1.974
F179   89.1045  135.2014  1.140  0.10  bear metapodial
F180  316.9228  172.3555  0.793  0.10  deer antler tine
F181  186.6730  165.8479  0.826  0.10  rib fragment
F182   18.2850  127.3523  1.438  0.10  skull fragment
F183   57.5788  130.2378  1.057  0.10  bear molar
M4    233.2051   80.4102  2.505  0.00  closing shot
