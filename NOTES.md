# Notes

## Rules that must always hold
1. A read gives me exactly the bytes of one uploaded version, never a mixture of two.
2. No version is discarded until a newer one of the same scene is confirmed fully stored: at one moment before the discard, every fragment of it was on its own home's disk.
3. Two copies of one fragment count as one toward recovery.
4. A substitute keeps a parked fragment until its home says that it has it, or rule 2 lets it go.
5. Once the faults stop, the newest recoverable version ends up whole on its home nodes, with nothing older and nothing parked. One that the report calls `at risk` may be lost first, to answers from before the last wipe.
6. If any report says that a version survives N losses, it survives any N, whatever I upload or restore afterward. A version survives if a newer one replaces it.
7. While every home is up and within reach, and no message is lost or late, each running node within reach discards the older versions within 200 ticks of rule 2's moment, or of their last restore if that's later. A wipe delays a discard, and never prevents it for good.
8. A stand-in has exactly the bytes of that uploaded fragment, and is made only for a home that its maker asked in vain for `stand-in-after` ticks on end.
9. With `stand-in-after=N`, while no message is lost or late, and no more homes are out of reach than substitutes are within it, each scene's newest readable version can lose `parity` nodes again within N + 200 ticks of the last fault, restart, restore or upload's end.
10. A restored fragment has exactly the bytes that were backed up, and goes back only to the node that it came from. Neither `backup` nor `restore` removes anything from a disk.
11. Once I restore a node, it drops nothing in that backup on answers from before the restore, whether the fragment was put back or was still there. A discard takes a survey that starts after the last restore, and a release takes one that starts 40 ticks or more after it. That wait outlasts a crash or a wipe, so it applies if the fragment is parked there again.
12. While a restored copy's home is up and within reach, and no message is lost or late, it's released within 200 ticks of its last restore.

## Other rules

### Uploads and reads
- An upload tries a fragment's home for 24 ticks, and then each substitute for as long.
- An unfinished upload stays until a newer version is fully stored, however long that takes.
- Repeating an upload with the same scene, revision, station and size sends the same bytes, and so resumes it. It counts only its own acknowledgments.
- A read's 200 ticks start again whenever it moves on to a version that's newer than any it has tried.
- A read or a rebuild that stalls keeps what it has fetched, and uses it if it picks the same version again.

### Surveys and repairs
- A fragment counts toward "fully stored" once it has been on its home's disk for over 40 ticks. A crash or a repeated upload doesn't start them again, but a wipe does. A restored fragment that the disk lacked starts them at its restore, or homes that were restored in turn would break rule 2. The nodes' clocks have to run at one rate, though they needn't agree.
- A node acts on answers that are up to 40 ticks old. So a disk that's lost just after it answered may still count toward a discard or a release. The effect is that of losing the disk just afterward.
- While messages are lost or late, a home may rebuild a version that isn't the newest recoverable one, even after a `settle`.
- Parked fragments of any version that's still kept are sent home, even while a restore delays their release. But a survey doesn't send home one that it would have dropped, were it not for rule 11.
- A home that's rebuilding a fragment when it's restored finishes the rebuild, and announces it.

### Stand-ins
- A substitute counts a home as *missing* once its surveys have asked that home in vain for the whole delay, whether it's down, cut off or its messages are lost. The count starts with the first survey that the home doesn't answer. Any reply ends it, even one that's too late for its survey, and the next survey starts a new one.
- As each survey ends, a substitute gives every missing home's fragment a *keeper*, among the substitutes that answered, itself included. So each side of a partition acts for itself.
  1. A share is the number of missing homes divided by the number of those substitutes, rounded up.
  2. Lowest fragment first, each goes to the lowest-numbered substitute that already holds it and keeps less than a share.
  3. Then, lowest first, each that's left goes to the substitute that keeps fewest, the lowest-numbered on a tie.
- A keeper that lacks its fragment makes a stand-in, even if another substitute holds one. A restored stand-in isn't announced or counted as newly made.
- A survey that will end with a home missing asks the substitutes again in its last 8 ticks, so that keepers are chosen knowing the latest stand-ins.
- A stand-in is dropped unwritten, and isn't counted, if its home answers, or it's parked or restored there, while the fragments for it are being fetched.
- A substitute that has enough fragments on its own disk makes a stand-in from them, even while every message is lost.
- `settle` expects stand-ins for homes that are down or cut off, and for every home under `loss=100`. It gives up if one is more than 10,000 ticks away, or is due for a release that no message can bring.

### Reports
- A report assumes that nodes will act on every answer that's no longer true. So for up to 40 ticks after a fault or a discard, it may promise less than turns out to be kept.
- If a node may still take a newer version for fully stored, each fragment which that one has just lost counts against the older one's parity.
- One loss may take both copies of a fragment, since the parked one is released once its home has it back.
- A restored copy that's still waiting for its release is never in parentheses.
- A restored version has at least the margin of its copies that no outdated answer can cost. That leaves out a parked one that may be released to a home that then discards it. It also leaves out a home that may wrongly discard a newer version, even a partial one, since an upload or a restore could make that whole, and the restored one could be replaced by it first.
- In a partition, a version's counts are for the side that its state names, or else for the side that has more of it.

### Faults and scripts
- Disks and messages can be lost, but are never corrupted, and a fragment is written whole or not at all.
- A partition or a crash stops a message only as it arrives. One that's sent across a cut gets through if the cut heals first.
- A crash or a wipe makes a node forget its survey, its rebuilds and how long homes have been silent. One that's wiped while it's down stays down.
- A version has at most 256 fragments, which is all that the parity code can tell apart. A cluster has at most 16 substitutes, since the report tries every subset of them.
- A script's numbers go up to 4,294,967,295. A name is an ASCII letter, and then letters, digits, `-`, `_` or `.`. Every fragment is kept in memory.
- A restore's count has no commas, as in `restored 1200 fragments`. A node that's named twice gets two lines, the second with `0 fragments`.
- Unknown stations are looked for once the whole script has been read, so any other mistake is reported first.
- A storm leaves out of its crashes and partitions any station that it never uses. A partition with nobody left in it becomes `heal`.
