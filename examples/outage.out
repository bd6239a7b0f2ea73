> cluster data=4 parity=2 substitutes=2 seed=1
> upload alps 1 kiruna size=1000
> settle
      6  upload of alps/1/kiruna/2a45d9 ended: 6 of 6 acknowledged, 0 parked
     40  settled
> network loss=10 duplicates=5 late=0
> crash 0 2
> upload alps 2 troll size=1000 stop-after=5
> upload alps 3 kiruna size=1000 stop-after=3
> settle
     76  upload of alps/2/troll/1152e5 ended: 5 of 6 acknowledged, 2 parked
     76  upload of alps/3/kiruna/6eae73 ended: 3 of 6 acknowledged, 2 parked
    135  node 5 rebuilt fragment 5 of alps/2/troll/1152e5
    160  settled
> read alps desk
> settle
    203  desk read alps/2/troll/1152e5: 1,000 bytes, exactly as uploaded
    240  settled
> report
At tick 240; down: 0 2
VERSION               STATE     FRAGMENTS  CAN LOSE                HOMES   PARKED
alps/1/kiruna/2a45d9  readable  4 of 6     0 fragments or 0 nodes  x#x###
alps/2/troll/1152e5   readable  6 of 6     2 fragments or 1 node   .#.###  0 2 on node 6
alps/3/kiruna/6eae73  partial   3 of 6     -                       .#....  0 2 on node 6

> restart 0 2
> settle
    255  node 6 released fragment 0 of alps/2/troll/1152e5, which is now at home
    255  node 6 released fragment 0 of alps/3/kiruna/6eae73, which is now at home
    255  node 6 released fragment 2 of alps/2/troll/1152e5, which is now at home
    255  node 6 released fragment 2 of alps/3/kiruna/6eae73, which is now at home
    295  node 3 discarded fragment 3 of alps/1/kiruna/2a45d9, as alps/2/troll/1152e5 is fully stored
    295  node 4 discarded fragment 4 of alps/1/kiruna/2a45d9, as alps/2/troll/1152e5 is fully stored
    296  node 5 discarded fragment 5 of alps/1/kiruna/2a45d9, as alps/2/troll/1152e5 is fully stored
    333  node 0 discarded fragment 0 of alps/1/kiruna/2a45d9, as alps/2/troll/1152e5 is fully stored
    333  node 1 discarded fragment 1 of alps/1/kiruna/2a45d9, as alps/2/troll/1152e5 is fully stored
    333  node 2 discarded fragment 2 of alps/1/kiruna/2a45d9, as alps/2/troll/1152e5 is fully stored
    360  settled
> wipe 3
> settle
    380  node 3 rebuilt fragment 3 of alps/2/troll/1152e5
    400  settled
> read alps desk
    417  desk read alps/2/troll/1152e5: 1,000 bytes, exactly as uploaded
At tick 418
VERSION               STATE     FRAGMENTS  CAN LOSE                HOMES   PARKED
alps/1/kiruna/2a45d9  gone      0 of 6     -                       ......
alps/2/troll/1152e5   readable  6 of 6     2 fragments or 2 nodes  ######
alps/3/kiruna/6eae73  partial   3 of 6     -                       ###...
