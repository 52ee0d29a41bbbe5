MD(m) Tilt  Direction
0     0.0   0.0
30    0.0   318.4
60    0.4   318.6
90    0.6   318.3
120   0.5   318.6
150   0.4   319.0
180   0.7   319.5
210   0.9   320.6
240   1.0   319.1
270   1.0   319.7
300   3.0   320.8
330   5.1   319.6
360   7.2   320.5
390   9.0   320.5
420   11.2  321.1
450   13.3  321.4
480   15.7  321.2
510   17.3  321.7
540   19.7  321.7
570   21.8  323.5
600   23.4  326.2
630   25.5  328.1
660   27.8  330.8
690   29.8  332.5
720   32.1  334.9
750   33.8  337.4
780   35.8  339.1
810   38.1  341.1
840   38.0  343.4
870   38.2  345.1
900   38.2  348.1
930   38.4  350.1
960   38.7  351.6
990   38.9  354.0
1020  38.9  355.4
1050  39.1  359.3
1080  39.3  2.2
1110  39.6  4.8
1140  39.8  6.8
1170  39.5  9.2
1200  39.8  13.3
1230  40.1  61.0
1260  39.6  19.6
1290  39.8  21.3
1320  40.2  25.0
1350  40.3  27.7
1380  40.1  31.3
1410  40.6  33.4
1440  40.8  36.3
1470  40.9  38.7
1500  41.0  42.2
1530  40.8  43.3
1560  40.3  44.8
1590  40.0  46.0
1620  39.5  47.0
1650  39.4  48.7
1680  38.8  51.5
1710  38.6  51.6
1740  38.1  52.1
1770  27.9  53.8
1800  37.4  55.6
1830  37.2  56.6
1860  36.6  58.8
1890  36.4  58.7
1920  36.0  60.5
1950  35.6  62.1
1980  35.2  64.0
2010  34.9  64.5
2040  34.7  65.5
2070  34.3  67.0
2100  33.9  68.0
2130  33.4  69.0
2160  32.9  71.0
