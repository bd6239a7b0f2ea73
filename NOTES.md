# Notes

## Open questions
None.

## Rules that must always hold
1. A read gives me exactly the bytes of one uploaded version, never a mixture of two.
2. No version is discarded until a newer one of the same scene is confirmed fully stored: at one moment before the discard, every fragment of it was on its own home's disk.
3. Two copies of one fragment count as one toward recovery.
4. A substitute keeps a parked fragment until its home says that it has it, or rule 2 lets it go.
5. Once the faults stop, the newest recoverable version ends up whole on its home nodes, with nothing older and nothing parked. One that the report calls `at risk` may be lost first, to answers from before the last wipe.
6. If the report says that a version survives N losses, it survives any N, whatever I upload or restore afterward. A version survives if a newer one replaces it.
7. While every home is up and within reach, and no message is lost or late, each running node within reach discards the older versions within 200 ticks of rule 2's moment. A wipe delays a discard, and never prevents it for good.
8. A stand-in has exactly the bytes of that uploaded fragment, and is made only for a home that its maker asked in vain for `stand-in-after` ticks on end.
9. With `stand-in-after=N`, while no message is lost or late, and no more homes are out of reach than substitutes are within it, each scene's newest readable version can lose `parity` nodes again within N + 200 ticks of the last fault, restart, restore or upload's end.
10. A restored fragment has exactly the bytes that were backed up, and goes back only to the node that it came from.
11. Neither `backup` nor `restore` removes anything from a disk.
12. Once I restore a node, it drops nothing in that backup on answers from before the restore, whether the fragment was put back or was still there.
13. A substitute releases nothing in its backup on an answer from before its restore, or from the 40 ticks after it. Each restore starts that wait again.
14. While a restored copy's home is up and within reach, and no message is lost or late, it's released within 200 ticks of its last restore.

Rules 1 to 7 hold with stand-ins too, which are parked fragments like any other. All the rules hold with restored fragments, whose 200 ticks in rule 7 start no earlier than their last restore. Rule 6 holds straight after a restore too.

## Other rules
- A parked fragment doesn't count toward "fully stored". So while one home is down, no older version is discarded, and disks fill.
- Of two uploads of a scene, the higher revision wins, then the station whose name sorts last, and then the higher SHA-256.
- An unfinished upload stays until a newer version is fully stored, however long that takes.
- A read in an outage may give an older version than an earlier read did.
- A very bad network may stall reads, repairs and discards until it improves.
- A read gives up after 200 ticks. They start again whenever it moves on to a version that's newer than any it has tried.
- An upload tries a fragment's home for 24 ticks, and then each substitute for as long.
- Repeating an upload with the same scene, revision, station and size sends the same bytes, and so resumes it. It counts only its own acknowledgments.
- A fragment counts toward "fully stored" once it has been on its home's disk for over 40 ticks. A crash or a repeated upload doesn't start them again, but a wipe does. A restored fragment starts them at its restore, however old it was when it was backed up, or rule 2 would break. The nodes' clocks have to run at one rate, though they needn't agree.
- A node acts on answers that are up to 40 ticks old. So a disk that's lost just after it answered may still count toward a discard or a release. The effect is that of losing the disk just afterward.
- The survey that's under way at a restore drops none of that backup's fragments, even on answers that come later, and doesn't send home one that it would have dropped. The next survey deals with them. What isn't in the backup is dropped as usual.
- A restored copy is released only by a survey that starts 40 ticks or more after its last restore, even if an earlier survey gets its answer late enough. The wait outlasts a crash or a wipe, so it applies if the fragment is parked there again.
- A report assumes that nodes will act on every answer that's no longer true. So for up to 40 ticks after a fault or a discard, it may promise less than turns out to be kept.
- A partition or a crash stops a message only as it arrives. One that's sent across a cut gets through if the cut heals first.
- A wiped node forgets its survey and its rebuilds too. If it was down, it stays down.
- A report counts on a restored version's copies that no such answer can cost. It leaves out a parked copy that may be released to a home that then discards it. It also leaves out a home that may wrongly discard a newer version, even a partial one, since an upload or a restore could make that whole, and the restored one could be replaced by it first.
- In a partition, a version's counts are for the side that its state names, or else for the side that has more of it.
- A read or a rebuild that stalls keeps what it has fetched, and uses it if it picks the same version again.
- A home rebuilds only the newest version of a scene that its survey found enough of. While messages are lost or late, that may be an older one, even after a `settle`. Parked fragments of any version that's still kept are sent home.
- A home that's rebuilding a fragment when it's restored finishes the rebuild, and announces it.
- A home's count starts with the first survey that it doesn't answer. Any reply from it ends the count, even one that's too late for its survey, and the next survey starts a new one.
- A survey that will end with a home missing asks the substitutes again in its last 8 ticks, so that keepers are chosen knowing the latest stand-ins.
- A stand-in is dropped unwritten, and isn't counted, if its home answers, or it's parked or restored there, while the fragments for it are being fetched.
- A substitute that has enough fragments on its own disk makes a stand-in from them, even while every message is lost.
- `settle` expects stand-ins for homes that are down or cut off, and for every home under `loss=100`. It gives up if one is more than 10,000 ticks away, or is due for a release that no message can bring.
- Disks and messages can be lost, but are never corrupted, and a fragment is written whole or not at all.
- A version has at most 256 fragments, which is all that the parity code can tell apart. A cluster has at most 16 substitutes, since the report tries every subset of them.
- A script's numbers go up to 4,294,967,295. A name is an ASCII letter, and then letters, digits, `-`, `_` or `.`. Every fragment is kept in memory.
- A restore's count has no commas, as in `restored 1200 fragments`. A node that's named twice gets two lines, the second with `0 fragments`.
- Unknown stations are looked for once the whole script has been read, so any other mistake is reported first.
- A storm leaves out of its crashes and partitions any station that it never uses. A partition with nobody left in it becomes `heal`.
