# A reboot costs nothing, but in a long outage the substitutes stand in for the homes.
cluster stand-in-after=200
upload alps 1 kiruna
settle

crash 0
wait 150
restart 0
wait 50

crash 0 2
wait 190
report  # No margin is left, but the homes aren't missing yet.
settle
report

# Home 0 comes back with its fragment, and home 2 without. Both stand-ins are then released.
wipe 2
restart 0 2
settle
