#!/bin/sh
# Runs the built program, $PROGRAM, on a large scene, the widest cluster and a long storm. It
# checks only the results, and leaves speed to the other scripts.
set -eu

expect_text() {
  grep -q -- "$1" out || { echo "expected '$1', but the output ends: $(tail -n 5 out)"; exit 1; }
}

"$PROGRAM" run - > out <<END
upload alps 1 troll size=50000000
settle
wipe 0 1
settle
crash 4 5
read alps
END
expect_text 'desk read alps/1/troll/.*exactly as uploaded'

"$PROGRAM" run - > out <<END
cluster data=200 parity=56 substitutes=16
upload alps 1 troll
settle
crash $(seq -s ' ' 0 63)
upload alps 2 kiruna
settle
report
restart $(seq -s ' ' 0 63)
settle
END
expect_text 'alps/2/kiruna.* 56 fragments or 14 nodes'
expect_text 'alps/2/kiruna.* 56 fragments or 56 nodes'
expect_text 'alps/1/troll.* gone'

"$PROGRAM" run - > out <<END
cluster data=200 parity=56 substitutes=16 stand-in-after=200
upload alps 1 troll size=5000000
settle
crash $(seq -s ' ' 0 15)
settle
report
crash $(seq -s ' ' 16 71)
read alps
END
expect_text 'stand-ins made: 16$'
expect_text 'alps/1/troll.* 56 fragments or 56 nodes'
expect_text 'desk read alps/1/troll/.*exactly as uploaded'

"$PROGRAM" run - > out <<END
cluster data=200 parity=56 substitutes=16
upload alps 1 troll size=5000000
settle
backup $(seq -s ' ' 0 271)
wipe $(seq -s ' ' 0 271)
restore $(seq -s ' ' 56 271)
read alps
settle
END
expect_text 'desk read alps/1/troll/.*exactly as uploaded'
expect_text 'alps/1/troll.* 56 fragments or 56 nodes'

"$PROGRAM" run - > out <<END
$(seq -f 'upload scene%.0f 1 troll size=9' 5000)
wait 7
backup 0
wipe 0
restore 0
END
expect_text 'node 0 restored 5000 fragments$'

"$PROGRAM" storm --incidents 5000 > out
expect_text '  settled$'

"$PROGRAM" storm --incidents 5000 --stand-in-after 40 > out
expect_text 'made a stand-in'
expect_text '  settled$'
