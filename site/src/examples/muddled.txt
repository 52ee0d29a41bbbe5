MD(m) Tilt  Direction
0     0.0   0.0
60    0.5   202.1
120   0.8   204.8
180   4.0   206.6
240   7.3   209.7
300   10.6  211.6
360   13.6  214.4
420   16.5  217.0
480   20.0  220.3
540   23.1  221.5
600   26.5  224.1
720   32.7  228.6
660   29.4  226.9
780   35.8  231.3
840   38.7  233.8
840   38.9  233.9
900   42.0  236.5
