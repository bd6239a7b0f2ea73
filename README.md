# fragments

This program shows whether satellite scenes survive outages and competing uploads. It simulates storage nodes that keep each scene as data and parity fragments, while ground stations upload revisions through crashes and lost messages. It reports which versions are readable, and how many more losses each can survive. The scenes' bytes are made up.

## Run a script

In this script, the station `kiruna` uploads revision 1 of the scene `alps`, and `troll` uploads revision 2 while node 0 is down.

    stet build
    tmp/main run - <<END
    upload alps 1 kiruna
    settle
    crash 0
    upload alps 2 troll
    settle
    report
    restart 0
    settle
    read alps
    END

The run repeats each command, prints each event with its time in *ticks*, and ends with a report.

    > cluster data=4 parity=2 substitutes=2 seed=1
    > upload alps 1 kiruna size=1000
    > settle
          6  upload of alps/1/kiruna/2a45d9 ended: 6 of 6 acknowledged, 0 parked
         40  settled
    > crash 0
    > upload alps 2 troll size=1000
    > settle
         67  upload of alps/2/troll/1152e5 ended: 6 of 6 acknowledged, 1 parked
         80  settled
    > report
    At tick 80; down: 0
    VERSION               STATE     FRAGMENTS  CAN LOSE                HOMES   PARKED
    alps/1/kiruna/2a45d9  readable  5 of 6     1 fragment or 1 node    x#####
    alps/2/troll/1152e5   readable  6 of 6     2 fragments or 2 nodes  .#####  0 on node 6

    > restart 0
    > settle
         86  node 6 released fragment 0 of alps/2/troll/1152e5, which is now at home
        166  node 3 discarded fragment 3 of alps/1/kiruna/2a45d9, as alps/2/troll/1152e5 is fully stored
        166  node 5 discarded fragment 5 of alps/1/kiruna/2a45d9, as alps/2/troll/1152e5 is fully stored
        167  node 0 discarded fragment 0 of alps/1/kiruna/2a45d9, as alps/2/troll/1152e5 is fully stored
        167  node 1 discarded fragment 1 of alps/1/kiruna/2a45d9, as alps/2/troll/1152e5 is fully stored
        167  node 2 discarded fragment 2 of alps/1/kiruna/2a45d9, as alps/2/troll/1152e5 is fully stored
        167  node 4 discarded fragment 4 of alps/1/kiruna/2a45d9, as alps/2/troll/1152e5 is fully stored
        200  settled
    > read alps desk
        210  desk read alps/2/troll/1152e5: 1,000 bytes, exactly as uploaded
    At tick 211
    VERSION               STATE     FRAGMENTS  CAN LOSE                HOMES   PARKED
    alps/1/kiruna/2a45d9  gone      0 of 6     -                       ......
    alps/2/troll/1152e5   readable  6 of 6     2 fragments or 2 nodes  ######

Node 6 looked after node 0's fragment during the outage, and revision 1 was kept until revision 2 was fully stored.

The same script always gives the same output. There are other ways to run the program:

    tmp/main run examples/outage.txt                         # a script in a file
    tmp/main storm --seed 7                                  # random faults, and then recovery
    tmp/main storm --seed 7 --print-script | tmp/main run -  # the same, as a script you can edit

With `--quiet`, it prints only the reports, and `still not settled after 10000 ticks` wherever a `settle` gives up. The exit code is still 0 then. A mistake in a script exits with 2 before anything runs.

## How it works

A version has `data` + `parity` fragments, and any `data` different ones recover it. Node *i* is the *home* of fragment *i*. The nodes after the homes are *substitutes*, where a station *parks* a fragment whose home doesn't answer.

No node is in charge. Every 40 ticks, each one *surveys* the others about what they hold, and acts on that survey's answers alone:

- A home *rebuilds* its fragment of a scene's newest recoverable version, if it lacks it.
- A substitute sends parked fragments home, and *releases* its copy once the home says that it has one.
- Any node *discards* a fragment once a newer version is *fully stored*, which means that all of it was on its homes at one moment.

A read surveys the nodes too, and fetches the newest version that it finds enough of.

## Scripts

Each line is a command, and `#` starts a comment. Time passes only in `wait` and `settle`, so uploads and reads can overlap with each other and with faults. At the end, any that are still going get to finish. Settings are optional, and are shown with their defaults.

| Command | What it does |
|-|-|
| `cluster data=4 parity=2 substitutes=2 seed=1` | Sets the cluster's shape, as the first command. With `stand-in-after=N`, substitutes stand in for missing homes. |
| `upload SCENE REVISION STATION size=1000` | Starts an upload. With `stop-after=N`, only its first N fragments are sent. |
| `read SCENE [STATION]` | Starts a read, by the station `desk` if none is named. |
| `crash NODE-OR-STATION...` | A node stops, and keeps only its disk. A station forgets its uploads and reads. |
| `restart NODE...` | Starts crashed nodes again. |
| `wipe NODE...` | Replaces their disks with empty ones. |
| `backup NODE...` | Keeps a copy of each one's disk, in place of its last backup. |
| `restore NODE...` | Puts back what each one's latest backup has and its disk lacks, and prints how many fragments that was. |
| `partition NODE-OR-STATION...` | Cuts these off from the rest, until `heal` or the next `partition`. |
| `network loss=0 duplicates=0 late=0` | Sets the percent of messages that are lost, repeated, or take up to 200 ticks in place of 3. |
| `wait TICKS` | Lets time pass. |
| `settle` | Waits until the nodes have done all that they can, or gives up after 10,000 ticks. That includes stand-ins for homes that aren't missing yet. |
| `report` | Prints the report. |

Nodes go by number, so write `crash 3`, and not `crash node3`. It's a mistake to name a station in `crash` or `partition` if no upload or read in the script uses it, or to restore a node that no earlier line backs up.

## The report

The first line gives the tick, and says what's down or cut off. Each version then has a row.

| Column | Meaning |
|-|-|
| VERSION | The scene, revision, station and the start of the bytes' SHA-256. A scene's newest is last. |
| STATE | `readable`; `readable behind the cut`, so only by a station that's cut off with it; `out of reach` until nodes restart or reconnect; `at risk`, if nodes may be about to drop what it needs, on answers that are no longer true; `partial`, with too few fragments anywhere; or `gone`, with none. |
| FRAGMENTS | How many different fragments can be reached, leaving out copies in parentheses. |
| CAN LOSE | The version's *margin*: how many more losses, at worst, leave it readable, or else a newer version that replaces it. A substitute takes with it every fragment that only it holds. A second copy is never a spare fragment. The margin is lower while nodes may act on outdated answers. |
| HOMES | For each home, `#` if it has its fragment, `x` if it has but can't be reached, and `.` if it hasn't. |
| PARKED | The fragments on each substitute. One in parentheses counts for nothing, as it may be about to be released to a home that has since been wiped, crashed or been cut off. |

## Stand-ins

While a home is down, each scene has one loss less to spare. With `cluster stand-in-after=N`, or `storm --stand-in-after N`, the substitutes restore that margin once an outage has lasted N ticks, so a short reboot costs nothing. N is from 40 to 4,294,967,295.

They share out the missing homes' fragments of each scene's newest recoverable version, and make copies of them, called *stand-ins*. A stand-in is a parked fragment like any other. To compare the cost of two delays, look at `stand-ins made` in the report's first line, which counts from the start of the run. examples/stand-ins.txt shows a reboot and a long outage.

## Backups

A backup outlasts crashes and wipes, and can be restored any number of times. No node, read or report counts it until it's restored, and then they all do at once. `backup` and `restore` take no time, send no messages, and work on a node that's down or cut off, which stays so. Storms use neither.

Restored fragments of a replaced version are discarded again once a node finds a newer one fully stored. If the newer one has been lost since, the nodes recover the restored one. examples/backup.txt saves a scene after three disks are lost.

## What to watch for

- **A correction needs a higher revision number.** The highest revision wins, whenever it arrives. A tie goes to the station whose name sorts last, and then to the higher SHA-256. So a correction under the same number may be acknowledged, and then discarded for its original.
- **A read in an outage may give an older version than an earlier read did,** if it can't find enough of the newer one.
- **Disks fill while a home is down.** A parked fragment doesn't count toward "fully stored", so no older version is discarded.
- **A restore protects only what's in that node's own backup.** For 40 ticks after a wipe or a crash, a node may still drop anything else on answers from before it. So restore every node that has a backup of the version, and not just those that were wiped. If the report still says `at risk`, wait 40 ticks and restore them again.
- **A very bad network may stall reads, repairs and discards until it improves,** since answers count only within their survey. With `late=100` almost nothing is read or rebuilt, and with `loss=60` a cluster of 256 homes discards almost nothing.

## Limits

Twice the scenes or reads take about twice as long. Uploading 40,000 small scenes and reading them all back takes 13 s. A read that fails keeps asking for 200 ticks, so for 16,000 lost scenes it's 20 s. Three things cost much more. All of these figures were measured on one machine, with `stet build`.

- **Long waits with many scenes.** Every node lists every scene in every survey, even when nothing is happening. Uploading 1,000 scenes and then `wait 86400` takes 90 s.
- **The memory that a wide cluster needs.** Each node's survey holds every other node's list. With `cluster data=200 parity=56 substitutes=16`, uploading and settling 300 scenes of 1,000 bytes takes 6.4 GB.
- **Thousands of revisions of one scene at once.** Until the older ones are discarded, each read lists them all, and a report just after a fault compares each with every other. With 5,000 revisions, 500 reads take 16 s and 5 GB. With 20,000, a run that ends in such a report takes 15 s.

## What's proved, and what's only tested

NOTES.md has the exact rules. No proof says that the program finishes, or that it can't stop with a panic. It's only tested that scripts are read correctly, that commands and messages reach the right nodes, and that results are printed correctly.

### A read gives exactly one uploaded version
- **Proved:** A read picks the newest version of its scene that its survey found enough of, if there is one. A read or a rebuild never mixes versions, and two copies of a fragment count as one. Of two versions of a scene, one is newer, and never in a circle.
- **Proved:** A node keeps exactly the fragment that it acknowledges, and that's what it gives back or sends home. Otherwise it writes only restored fragments, its own rebuilt ones and stand-ins. A fragment is made only from its version's own bytes, or from other fragments of that version, and never changes.
- **Checked on every read:** The bytes match the version's size and SHA-256, and the upload. A mismatch would stop the program.
- **Only tested:** The parity arithmetic gives the original bytes. A read finishes once it's sent enough, and uploads can't make it fail while the homes are up and no message is lost or late. An upload counts only fragments that were on a disk while it ran.

### Nothing is dropped too soon
- **Proved:** Whatever crashes, and whatever the network does, a node drops a fragment only if a newer version was once fully stored, or if the copy was parked and the fragment has reached its home. Those homes may have been wiped since. A crash keeps a node's disk, and a wipe empties it.
- **Only tested:** A node's evidence is at most 40 ticks old, only a lost disk sets a scene back, and a wipe leaves other disks alone.

### The nodes converge once faults stop
- **Proved:** As its survey ends, a node drops every fragment that the survey shows it can, unless a restore protects it, and sends home whatever else is parked on it. A home starts each rebuild that's due, of the newest version that it found enough of.
- **Only tested:** Surveys keep running, rebuilds finish, and the newest recoverable version ends up whole. While the homes are up and no message is lost or late, a discard comes within 200 ticks. If no message is lost or late, nothing happens after a `settle`.

### A report is true
- **Proved:** Each fragment that a report counts stays with its holder or its home, unless a disk that has it is wiped, or a newer version has been fully stored. CAN LOSE never gives more fragments than the version has to spare of those.
- **Only tested:** The version, or enough of a newer one, outlives the number of nodes in CAN LOSE, whatever is uploaded or restored afterward. That includes which restored copies are safe from outdated answers. Once the answers are up to date, a margin is no lower than the disks warrant.

### Stand-ins come after the delay, and in time
- **Proved:** A substitute makes one only with `stand-in-after=N`, of the newest version that it found enough of, if it lacks that fragment, and has had no reply from the home since a survey that began at least N ticks ago. A crash or a wipe starts the wait again.
- **Only tested:** Its surveys ask the home, the right substitute makes each stand-in, and each is counted once. The margin is back within N + 200 ticks, if there are enough substitutes and no message is lost or late.

### A restore puts back the backup, and it stays
- **Proved:** A backup holds just what was on that node's disk, and only its next backup changes it. A restore puts back each fragment that the disk lacks, with the same bytes, and adds nothing else to any disk. Neither removes or changes a fragment, or interrupts a node.
- **Proved:** A node drops a fragment of its backup only on a survey that began after the last restore. A release needs one that began 40 ticks or more after it, even through crashes and wipes.
- **Only tested:** Restoring every node saves a version whose replacement is lost. A restored copy is released or discarded in time, and `settle` waits for its release.

## Where the code and the tests are

Start with src/chores.stet, which has the rules that a node follows, and src/node.stet, which carries them out. src/cluster.stet runs the nodes, and src/outlook.stet says how a margin is reached.

`stet prove` proves the claims, and `stet test --scripts` runs the tests. A module's own tests are beside it. src/cases/ has scripts with their exact output, and src/storms/ watches the disks through random storms, with a file for each rule. The scripts in test/ try the largest inputs, and guard against slow growth.
