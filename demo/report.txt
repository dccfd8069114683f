11 frames: 2 known, 7 solved, 0 doubtful, 1 ambiguous, 1 unplaced. Times are in seconds.

Timeline
        time       +/-  frame     recording  position  status
 1200.343750  0.156250  crater-0  crater            0  solved
 1210.250000  0.000000  crater-1  crater            1  known
 1240.843750  0.156250  crater-4  crater            4  solved
12000.125000  0.125000  pole-0    pole              0  solved
12020.500000  0.000000  pole-2    pole              2  known
21000.656250  0.156250  storm-0   storm             0  solved
21010.593750  0.156250  storm-1   storm             1  solved
21020.843750  0.156250  storm-2   storm             2  solved
21030.906250  0.156250  storm-3   storm             3  solved

Ambiguous
           time       +/-  frame   recording  position  status
    4999.968750  0.156250  limb-0  limb              0  ambiguous
or 20359.968750  0.156250

Unplaced
frame   recording  position  status
pole-1  pole              1  unplaced: its stamp disagrees with its neighbors, which agree with each other

Gaps
        from            to        length  after     before
 1210.250000   1240.687500     30.437500  crater-1  crater-4
 1240.999999  12000.000000  10759.000001  crater-4  pole-0    may hold 1 ambiguous frame
12000.249999  12020.500000     20.250001  pole-0    pole-2
12020.500000  21000.500000   8980.000000  pole-2    storm-0   may hold 1 ambiguous frame

Missing positions
recording  first  last  after     before
crater         2     3  crater-1  crater-4

Resets
        from            to  counter  after    before
21010.437500  21020.999999  medium   storm-1  storm-2

Breaks: none
