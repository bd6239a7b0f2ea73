# fragments

Simulates storage nodes that keep satellite scenes as data and parity fragments, while ground stations upload competing revisions through crashes and lost messages. It reports which versions are readable, and how many losses each can survive. The scenes' bytes are made up.

    stet build
    tmp/main run examples/outage.txt
    tmp/main storm --seed 7                                  # random faults, and then recovery
    tmp/main storm --seed 7 --print-script | tmp/main run -  # the same, as a script you can edit

A run prints each upload, read and repair, and ends with a report. `--quiet` prints only the reports, and the line `still not settled after 10000 ticks` wherever a `settle` gives up. The exit code is still 0. The same script always gives the same output. A mistake in it exits with 2 before anything runs.

## How it works

A version has `data` + `parity` fragments, and any `data` different ones recover it. Node *i* is the *home* of fragment *i*. The nodes after the homes are *substitutes*, where a station parks a fragment whose home doesn't answer.

No node is in charge. Every 40 ticks each one *surveys* the others, asking what they hold, and acts on that survey's answers alone (src/chores.stet):

- A home that lacks its fragment of a scene's newest recoverable version rebuilds it.
- A substitute sends parked fragments home, and drops its copy once the home says that it has one.
- Any node discards a fragment once every home says that it has had its part of a newer version for longer than a survey lasts. All of that version was then at home at one moment, when the survey began. Disks that are lost after that moment can still lose the scene.

A read surveys the nodes too, and fetches the newest version that it finds enough of.

## Stand-ins

While a home is down, each scene has one loss less to spare. With `cluster stand-in-after=N`, or `storm --stand-in-after N`, the substitutes restore that margin once an outage has lasted N ticks, so a short reboot costs nothing. N is from 40 to 4,294,967,295. Without the setting, or without substitutes, no stand-in is made.

    cluster stand-in-after=200
    upload alps 1 kiruna
    settle
    crash 0 2
    settle

That run ends as follows, and examples/stand-ins.txt is a longer one.

        248  node 6 made a stand-in for fragment 0 of alps/1/kiruna/2a45d9
        248  node 7 made a stand-in for fragment 2 of alps/1/kiruna/2a45d9
        280  settled
    At tick 280; down: 0 2; stand-ins made: 2
    VERSION               STATE     FRAGMENTS  CAN LOSE                HOMES   PARKED
    alps/1/kiruna/2a45d9  readable  6 of 6     2 fragments or 2 nodes  x#x###  0 on node 6, 2 on node 7

A substitute counts a home as *missing* once its surveys have asked that home in vain for N ticks on end, whether it's down, cut off or its messages are lost. An answer starts that home's count again, and a crash or a wipe of the substitute starts all of its counts again.

As each survey ends, the substitute takes the newest version of each scene that it found enough of. It gives every missing home's fragment a *keeper*, among the substitutes that answered, itself included (src/stand_ins.stet):

1. A share is the number of missing homes divided by the number of those substitutes, rounded up.
2. Lowest fragment first, each goes to the lowest-numbered substitute that already holds it and keeps less than a share.
3. Then, lowest first, each that's left goes to the substitute that keeps fewest, the lowest-numbered on a tie.

A keeper that lacks its fragment makes a copy, called a *stand-in*, even if another substitute holds one. Each side of a partition acts for itself.

A stand-in is a parked fragment like any other. Reads and rebuilds use it, it's sent home if the home returns without it, and it's released once the home has it. It doesn't count toward "fully stored", so older versions are still kept while a home is down.

While no message is lost or late, and no more homes are out of reach than substitutes are within it, each scene's newest readable version can lose `parity` nodes again within N + 200 ticks of the last fault, restart, restore or upload's end. To compare the cost of two delays, look at `stand-ins made`, which counts from the start of the run.

## Backups

`backup NODE...` keeps a copy of each node's disk as it is now, in place of that node's earlier backup. A backup outlasts crashes and wipes, and can be restored any number of times. Until then, no node, read or report counts it.

`restore NODE...` puts back every fragment in each node's latest backup that its disk now lacks, and prints how many that was. It removes nothing, and leaves alone what's already there. Restoring a node that no earlier line backs up is a mistake.

    upload alps 1 kiruna
    settle
    backup 0 1 2 3
    wipe 0 1 2
    restore 3 0

That run ends as follows, and examples/backup.txt is a longer one.

         40  node 3 restored 0 fragments
         40  node 0 restored 1 fragment
    At tick 40
    VERSION               STATE     FRAGMENTS  CAN LOSE                HOMES   PARKED
    alps/1/kiruna/2a45d9  readable  4 of 6     0 fragments or 0 nodes  #..###

Both commands take no time, send no messages, and work on a home or a substitute that's down or cut off, which stays so. A running node carries on with what it was doing. Storms use neither.

A restored node neither discards nor releases any fragment of that backup on answers from before the restore, even one that was still on its disk. It leaves them to its next survey.

A substitute waits longer before it releases one: the home has to say that it has the fragment more than 40 ticks after the copy's last restore. By then the home has acted on all of its own older answers. Meanwhile the copy is read, and sent home if its home lacks it, and `settle` waits for its release. That comes within 200 ticks of the restore, while the home is up and within reach, and no message is lost or late. A discard has no such wait.

Reads, rebuilds and the report can use restored fragments at once. Parked ones are sent home as usual, and a restored stand-in isn't announced or counted as newly made. Fragments of a replaced version are discarded again once a node finds a newer one fully stored. If the newer one has been lost since, the nodes recover the restored one.

A restored fragment counts toward "fully stored" only once it has been back for over 40 ticks, like any other that's new to a disk. Otherwise homes that were restored in turn could pass for having held a version all at once.

## What to watch for

- **A correction needs a higher revision number.** The highest revision wins, whenever it arrives. A tie goes by station and then by SHA-256, so a correction under the same number may be acknowledged, and then discarded for its original.
- **A read in an outage may give an older version than an earlier read did,** if it can't find enough of the newer one.
- **A restore protects only what's in that node's own backup.** For 40 ticks after a wipe or a crash, a node may still drop anything else on answers from before it. So restore every node that has a backup of the version, and not just those that were wiped. If the report still says `at risk`, wait 40 ticks and restore them again.
- **A very bad network may stall reads, repairs and discards until it improves,** since answers count only within their survey. With `late=100` almost nothing is read or rebuilt, and with `loss=60` a cluster of 256 homes discards almost nothing.

## Limits

Twice the scenes or reads take about twice as long. Uploading 40,000 small scenes and reading them all back takes 13 s. A read that fails keeps asking for 200 ticks, so for 16,000 lost scenes it's 20 s. Three things cost much more. All of these figures were measured on one machine, with `stet build`.

- **Long waits with many scenes.** Every node lists every scene in every survey, even when nothing is happening. Uploading 1,000 scenes and then `wait 86400` takes 90 s.
- **The memory that a wide cluster needs.** Each node's survey holds every other node's list. With `cluster data=200 parity=56 substitutes=16`, uploading and settling 300 scenes of 1,000 bytes takes 6.4 GB.
- **Thousands of revisions of one scene at once.** Until the older ones are discarded, each read lists them all, and a report just after a fault compares each with every other. With 5,000 revisions, 500 reads take 16 s and 5 GB. With 20,000, a run that ends in such a report takes 15 s.

## The report

    At tick 240; down: 0 2
    VERSION               STATE     FRAGMENTS  CAN LOSE                HOMES   PARKED
    alps/1/kiruna/2a45d9  readable  4 of 6     0 fragments or 0 nodes  x#x###
    alps/2/troll/1152e5   readable  6 of 6     2 fragments or 1 node   .#.###  0 2 on node 6
    alps/3/kiruna/6eae73  partial   3 of 6     -                       .#....  0 2 on node 6

| Column | Meaning |
|-|-|
| VERSION | The scene, revision, station and the start of the bytes' SHA-256. A scene's newest is last. |
| STATE | `readable`; `readable behind the cut`, so only by a station that's cut off with it; `out of reach` until nodes restart or reconnect; `at risk`, if nodes may be about to drop what it needs, on answers that are no longer true; `partial`, with too few fragments anywhere; or `gone`, with none. |
| FRAGMENTS | How many different fragments can be reached, leaving out copies in parentheses. |
| CAN LOSE | How many more losses, at worst, leave it readable, or else a newer version that replaces it. A substitute takes with it every fragment that only it holds. A second copy is never a spare fragment, and one loss may take both once the home has the fragment back. If a node may still take a newer version for fully stored, each fragment which that one has just lost counts against the parity. A restored version has at least the margin of its copies that no such mistake can cost, whatever is uploaded or restored afterward. |
| HOMES | For each home, `#` if it has its fragment, `x` if it has but can't be reached, and `.` if it hasn't. |
| PARKED | The fragments on each substitute. One in parentheses counts for nothing, as it may be about to be released: its home confirmed it, and has since been wiped, crashed or been cut off, and the copy isn't waiting after a restore. |

## Scripts

Each line is a command, and `#` starts a comment. Time passes only in `wait` and `settle`, so uploads and reads can overlap with each other and with faults. At the end, any that are still going get to finish. Settings are optional, and are shown with their defaults.

| Command | What it does |
|-|-|
| `cluster data=4 parity=2 substitutes=2 seed=1` | Sets the cluster's shape, as the first command. With `stand-in-after=N`, substitutes stand in for missing homes. |
| `upload SCENE REVISION STATION size=1000` | Starts an upload. With `stop-after=N`, only its first N fragments are sent. |
| `read SCENE [STATION]` | Starts a read, by the station `desk` if none is named. |
| `crash NODE-OR-STATION...` | A node stops, and keeps only its disk. A station forgets its uploads and reads. |
| `restart NODE...` | Starts crashed nodes again. |
| `wipe NODE...` | Replaces their disks with empty ones. |
| `backup NODE...` | Keeps a copy of each one's disk, in place of its last. |
| `restore NODE...` | Puts back what each one's latest backup has and its disk lacks. |
| `partition NODE-OR-STATION...` | Cuts these off from the rest, until `heal` or the next `partition`. |
| `network loss=0 duplicates=0 late=0` | Sets the percent of messages that are lost, repeated, or take up to 200 ticks in place of 3. |
| `wait TICKS` | Lets time pass. |
| `settle` | Waits until the nodes have done all that they can, or gives up after 10,000 ticks. That includes stand-ins for homes that aren't missing yet. |
| `report` | Prints the report. |

A station that's named in `crash` or `partition` has to be one that an upload or a read uses somewhere in the script, earlier or later. Any other name is a mistake. Nodes go by number, so it's `crash 3`, and not `crash node3`.

## What's proved, checked and tested

**Proved**
- **Nothing goes too soon.** Whatever crashes, and however messages are lost, repeated or delayed, a node drops a fragment for only two reasons: a newer version of that scene was once whole on its homes, all at one moment, or the copy was parked and the fragment has reached its home. Those homes may have been wiped since. That a node's evidence is at most 40 ticks old is only tested. So is keeping a restored version whose replacement was once whole, and has since been lost.
- **Nothing is left undone.** As its survey ends, a node drops every fragment that the survey shows it can, and sends home whatever else is parked on it. It may leave for later only one that was restored during that survey, or the release of one that was restored less than 40 ticks before it. A home starts each rebuild that's due. It's only tested that surveys keep running and gather their answers, that rebuilds finish, and that the right keeper makes each stand-in.
- **The newest is picked.** A read, a rebuild or a stand-in takes the newest version that its survey found enough of, and a read always picks one if there is one. The survey may have missed nodes, and fetching the version is only tested.
- **A read gives a version of the scene that was asked for.**
- **Bytes stay with their name.** A node keeps exactly the fragment that it acknowledges, and that's what it gives back or sends home. Otherwise it writes only restored fragments, its own rebuilt ones and, if it's a substitute with `stand-in-after`, stand-ins. A fragment is made only by encoding its version's own bytes, or from other fragments of that version, and the compiler lets nothing change it after that. That the arithmetic of a rebuild or a stand-in gives the original bytes is only tested.
- **A stand-in waits for the whole delay.** A substitute makes one only if it lacks that fragment, and has had no reply from the home since a survey that began at least N ticks ago. A crash or a wipe starts the wait again. That its surveys ask the home is only tested.
- **Versions aren't mixed, and copies count once.** The fragments that a read or a rebuild collects all belong to one version, and no two are copies of each other. The count of a version's fragments counts each once, however many nodes hold it.
- **The fragments that a report counts will last.** Each stays with its holder or its home, unless a disk that has it is wiped, or a newer version has been whole on its homes. CAN LOSE never gives more fragments than the version has to spare of those. Its number of nodes is only tested, and so is whether enough of that newer version is left, and which copies of a restored version are safe from outdated answers.
- **A crash keeps a node's disk, and a wipe empties it.** Both make it forget its survey, its rebuilds and how long homes have been silent.
- **A backup goes back exactly, and only to its own node.** It holds just the fragments that were on that node's disk, and only that node's next backup changes it. A restore puts back each one that the disk lacks, with the same bytes, and adds nothing else to any disk. Neither removes or changes a fragment, takes time, sends a message or interrupts a node.
- **Older answers don't undo a restore.** A node drops a fragment of its backup only on answers to a survey that began after that fragment's last restore, whether it was put back or was still on the disk.
- **A restored copy waits.** Unless a newer version has replaced it, a substitute drops a fragment of its backup only on its home's answer to a survey that began 40 ticks or more after the last restore. Crashes and wipes don't cut that short. That it's then released in time is only tested.
- **Uploads have one winner.** Of two versions of a scene, one is newer, and never in a circle.

For all of these, it's only tested that a script's commands and the network's messages reach the right nodes, that a wipe leaves every other disk as it was, and that the results are printed correctly. No proof says that the program finishes, or that it can't stop with a panic.

**Checked on every read:** the bytes have the size and SHA-256 of the version that was picked, and the simulation compares them with the upload too. A mismatch would stop the program.

**Only tested**
- The parity arithmetic, for every choice of fragments in small layouts and some in the widest.
- That the nodes converge on the newest recoverable version once faults stop, that a read then finds it, that every fragment on a disk matches its upload, and that only a lost disk sets a scene back. Tests watch the disks at every tick of random storms, with up to 24 fragments and 16 substitutes, and of one storm with 256 and 16.
- That the printed report is true. Tests read it during storms, and after faults at every tick of a release or a discard. They then wipe or crash as many nodes as it allows, and look for the version or a newer one on the disks. Another checks that a margin is no lower than the disks warrant, once the nodes' answers are up to date.
- The number of nodes that a version can lose, against trying every set of nodes in small layouts, and that one more copy never lowers it.
- That a read or a rebuild finishes once it has been sent enough, over any number of surveys, and that uploads can't make a read fail while the homes are up and no message is lost or late.
- That a discard comes within 200 ticks of a newer version being whole, while the homes are up and no message is lost or late, even if uploads keep coming, and that a wipe only delays it.
- That stand-ins restore the margin within N + 200 ticks, after random storms and after 16 homes fail in turn, and that each is announced and counted once. The storms that watch the disks, the report and the 200 ticks for a discard are tried with stand-ins too.
- That the nodes still converge, the report is true and stand-ins come in time, in storms with backups and restores added, and that a replaced version is discarded again within 200 ticks of its restore.
- That the report is true in drills that restore nodes just after a fault, and gives a version that's restored to all its homes its whole margin at once. The real disks show that the reason for each drop has been true since the restore.
- That a report stays true through later uploads, restores, reboots, cuts and lost messages, with the losses that it allows among them.
- That restoring every node saves a version whose replacement is lost, that a restored copy is gone within 200 ticks, and that `settle` waits for that.
- That `--quiet` hides only commands and routine events, and that a station's jobs do what they would if each were given every reply.
- That the time grows in step with the scenes or the reads, for reads and reports after each of several faults, and for one station's jobs on one scene.
- That an upload counts only fragments that were on a disk while it ran.
- That nothing happens after a `settle`, not even a stand-in, if no message is lost or late.
- Scripts, including the refusal of unknown stations and of a restore with no backup, and the rest of uploads and of the report.
