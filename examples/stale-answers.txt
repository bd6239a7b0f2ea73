# Revision 2 never has two fragments stored at once, though every home says that it has its own.
# So revision 1 has to be kept.
cluster data=2 parity=1 seed=23
crash 0 1 2 4
upload alps 1 troll  # All of it is parked on node 3, which never fails.
settle
wait 1

# Within one of node 3's surveys, each home in turn lists its fragment of revision 2.
restart 0
upload alps 2 troll stop-after=1
wait 4
wipe 0
crash 0

restart 1
upload alps 2 troll stop-after=2
wait 8
wipe 1
crash 1

restart 2
upload alps 2 troll
wait 4
crash troll
settle
