# Three disks are lost, which is one more than the parity covers. One backup saves the scene.
upload alps 1 kiruna
settle
backup 0 1 2 3 4 5

upload nile 1 kiruna  # This is too late for the backup.
settle
wipe 0 1 2
report

restore 0 3  # Node 3 lacks nothing.
read alps
settle
