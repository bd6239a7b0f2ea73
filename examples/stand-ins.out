> cluster data=4 parity=2 substitutes=2 seed=1 stand-in-after=200
> upload alps 1 kiruna size=1000
> settle
      6  upload of alps/1/kiruna/2a45d9 ended: 6 of 6 acknowledged, 0 parked
     40  settled
> crash 0
> wait 150
> restart 0
> wait 50
> crash 0 2
> wait 190
> report
At tick 430; down: 0 2; stand-ins made: 0
VERSION               STATE     FRAGMENTS  CAN LOSE                HOMES   PARKED
alps/1/kiruna/2a45d9  readable  4 of 6     0 fragments or 0 nodes  x#x###

> settle
    448  node 6 made a stand-in for fragment 0 of alps/1/kiruna/2a45d9
    448  node 7 made a stand-in for fragment 2 of alps/1/kiruna/2a45d9
    470  settled
> report
At tick 470; down: 0 2; stand-ins made: 2
VERSION               STATE     FRAGMENTS  CAN LOSE                HOMES   PARKED
alps/1/kiruna/2a45d9  readable  6 of 6     2 fragments or 2 nodes  x#x###  0 on node 6, 2 on node 7

> wipe 2
> restart 0 2
> settle
    475  node 6 released fragment 0 of alps/1/kiruna/2a45d9, which is now at home
    487  node 7 released fragment 2 of alps/1/kiruna/2a45d9, which is now at home
    510  settled
At tick 510; stand-ins made: 2
VERSION               STATE     FRAGMENTS  CAN LOSE                HOMES   PARKED
alps/1/kiruna/2a45d9  readable  6 of 6     2 fragments or 2 nodes  ######
