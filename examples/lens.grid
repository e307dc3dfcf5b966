# Cancels a lens's pincushion. A pixel r half-widths from the center samples 1 + 0.15 r^2 times as far
# out, and that times 0.99 for red and 1.015 for blue. Each node has x and y for red, green and blue.
frame 640 480
cell 64 60

# y = 0
 -70.68  -52.98    -74.62  -55.94    -80.53  -60.37
  21.11  -40.20     18.10  -43.03     13.58  -47.26
 103.80  -30.26    101.62  -32.99     98.35  -37.08
 179.66  -23.17    178.25  -25.83    176.13  -29.81
 250.98  -18.93    250.29  -21.54    249.25  -25.45
 320.04  -17.53    320.04  -20.12    320.05  -24.02
 389.11  -18.97    389.81  -21.58    390.87  -25.50
 460.48  -23.26    461.91  -25.92    464.04  -29.90
 536.43  -30.40    538.62  -33.12    541.91  -37.21
 619.24  -40.38    622.27  -43.21    626.81  -47.45
 711.20  -53.20    715.15  -56.16    721.09  -60.60

# y = 60
 -59.03   26.84    -62.85   24.69    -68.59   21.46
  30.43   36.41     27.51   34.36     23.13   31.29
 110.78   43.86    108.67   41.89    105.51   38.92
 184.31   49.18    182.95   47.25    180.90   44.37
 253.30   52.36    252.63   50.47    251.62   47.63
 320.02   53.41    320.02   51.53    320.03   48.71
 386.76   52.32    387.44   50.43    388.46   47.60
 455.80   49.11    457.17   47.19    459.24   44.30
 529.41   43.76    531.53   41.78    534.72   38.82
 609.89   36.28    612.83   34.23    617.23   31.15
 699.51   26.67    703.35   24.52    709.11   21.29

# y = 120
 -50.72  101.03    -54.46   99.63    -60.07   97.53
  37.08  107.41     34.22  106.07     29.94  104.07
 115.76  112.37    113.71  111.08    110.62  109.15
 187.63  115.90    186.30  114.65    184.30  112.78
 254.95  118.02    254.30  116.79    253.32  114.95
 320.01  118.72    320.01  117.50    320.02  115.67
 385.08  118.00    385.74  116.77    386.74  114.93
 452.45  115.86    453.80  114.61    455.81  112.74
 524.41  112.30    526.48  111.01    529.58  109.09
 603.22  107.32    606.09  105.98    610.38  103.98
 691.18  100.92    694.93   99.52    700.56   97.42

# y = 180
 -45.74  171.48    -49.43  170.79    -54.97  169.76
  41.06  174.66     38.24  174.00     34.02  173.02
 118.75  177.13    116.72  176.50    113.68  175.55
 189.61  178.89    188.30  178.27    186.33  177.36
 255.94  179.94    255.30  179.34    254.33  178.44
 320.00  180.29    320.00  179.69    320.01  178.79
 384.08  179.93    384.73  179.33    385.71  178.43
 450.45  178.86    451.77  178.25    453.76  177.33
 521.41  177.09    523.45  176.46    526.51  175.52
 599.22  174.61    602.05  173.96    606.29  172.97
 686.18  171.43    689.89  170.74    695.44  169.71

# y = 240
 -44.10  240.07    -47.78  240.07    -53.28  240.08
  42.37  240.04     39.57  240.05     35.37  240.06
 119.73  240.02    117.71  240.03    114.69  240.03
 190.27  240.01    188.96  240.01    187.01  240.02
 256.26  240.00    255.62  240.00    254.67  240.01
 320.00  240.00    320.00  240.00    320.01  240.01
 383.74  240.00    384.39  240.00    385.37  240.01
 449.79  240.01    451.11  240.01    453.08  240.02
 520.42  240.02    522.45  240.03    525.49  240.04
 597.91  240.04    600.72  240.05    604.94  240.06
 684.54  240.07    688.23  240.08    693.76  240.08

# y = 300
 -45.80  308.67    -49.49  309.37    -55.02  310.42
  41.01  305.44     38.20  306.11     33.98  307.11
 118.71  302.93    116.69  303.57    113.64  304.54
 189.59  301.14    188.28  301.77    186.31  302.70
 255.93  300.07    255.28  300.68    254.32  301.60
 320.00  299.72    320.00  300.32    320.01  301.24
 384.09  300.08    384.74  300.69    385.72  301.61
 450.47  301.16    451.80  301.79    453.78  302.72
 521.44  302.97    523.48  303.61    526.54  304.57
 599.27  305.49    602.10  306.16    606.33  307.15
 686.24  308.73    689.94  309.43    695.50  310.48

# y = 360
 -50.83  379.17    -54.57  380.58    -60.18  382.70
  36.99  372.74     34.13  374.09     29.85  376.10
 115.70  367.74    113.64  369.04    110.55  370.98
 187.58  364.17    186.25  365.43    184.25  367.32
 254.93  362.04    254.27  363.27    253.30  365.13
 320.01  361.33    320.01  362.56    320.02  364.41
 385.10  362.06    385.76  363.30    386.76  365.15
 452.50  364.22    453.84  365.48    455.86  367.37
 524.47  367.81    526.54  369.10    529.65  371.05
 603.31  372.83    606.18  374.18    610.48  376.20
 691.29  379.28    695.04  380.69    700.68  382.81

# y = 420
 -59.20  453.44    -63.02  455.60    -68.76  458.85
  30.30  443.81     27.37  445.87     22.99  448.97
 110.68  436.32    108.57  438.31    105.41  441.29
 184.25  430.98    182.88  432.91    180.83  435.81
 253.26  427.78    252.59  429.68    251.59  432.53
 320.02  426.72    320.02  428.61    320.03  431.45
 386.79  427.81    387.47  429.71    388.49  432.57
 455.86  431.05    457.24  432.98    459.31  435.88
 529.51  436.42    531.64  438.41    534.82  441.40
 610.03  443.95    612.96  446.01    617.36  449.11
 699.68  453.61    703.52  455.77    709.28  459.02

# y = 480
 -70.90  533.37    -74.85  536.34    -80.76  540.79
  20.94  520.54     17.92  523.37     13.40  527.63
 103.67  510.56    101.49  513.30     98.22  517.40
 179.57  503.44    178.16  506.10    176.04  510.10
 250.94  499.17    250.24  501.80    249.21  505.73
 320.04  497.77    320.04  500.38    320.05  504.29
 389.15  499.22    389.86  501.84    390.91  505.78
 460.57  503.53    462.00  506.19    464.13  510.19
 536.57  510.69    538.76  513.43    542.05  517.54
 619.42  520.71    622.45  523.56    627.00  527.82
 711.42  533.59    715.38  536.56    721.32  541.02
