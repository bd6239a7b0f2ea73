# Two stations upload revisions of a scene during an outage, and neither finishes.
cluster data=4 parity=2 substitutes=2
upload alps 1 kiruna
settle

network loss=10 duplicates=5
crash 0 2
upload alps 2 troll stop-after=5   # Enough to recover, though two fragments get parked.
upload alps 3 kiruna stop-after=3  # Newer, but not enough.
settle
read alps
settle
report

# The homes come back, and revision 2 is made whole. Only then does revision 1 go.
restart 0 2
settle

# A disk is lost, and its fragment is rebuilt from the others.
wipe 3
settle
read alps
