> cluster data=4 parity=2 substitutes=2 seed=1
> upload alps 1 kiruna size=1000
> settle
      6  upload of alps/1/kiruna/2a45d9 ended: 6 of 6 acknowledged, 0 parked
     40  settled
> backup 0 1 2 3 4 5
> upload nile 1 kiruna size=1000
> settle
     46  upload of nile/1/kiruna/e757e9 ended: 6 of 6 acknowledged, 0 parked
     80  settled
> wipe 0 1 2
> report
At tick 80
VERSION               STATE    FRAGMENTS  CAN LOSE  HOMES   PARKED
alps/1/kiruna/2a45d9  partial  3 of 6     -         ...###
nile/1/kiruna/e757e9  partial  3 of 6     -         ...###

> restore 0 3
     80  node 0 restored 1 fragment
     80  node 3 restored 0 fragments
> read alps desk
> settle
     91  node 2 rebuilt fragment 2 of alps/1/kiruna/2a45d9
     91  desk read alps/1/kiruna/2a45d9: 1,000 bytes, exactly as uploaded
     94  node 1 rebuilt fragment 1 of alps/1/kiruna/2a45d9
    120  settled
At tick 120
VERSION               STATE     FRAGMENTS  CAN LOSE                HOMES   PARKED
alps/1/kiruna/2a45d9  readable  6 of 6     2 fragments or 2 nodes  ######
nile/1/kiruna/e757e9  partial   3 of 6     -                       ...###
