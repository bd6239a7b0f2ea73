# Notes

## Open questions
- **What is "fully stored"?** Taken to mean that every fragment, parity included, is on its own home node. A fragment parked on a substitute doesn't count. So while one home is down, no older version is discarded, and disks fill.
- **Which of two competing uploads is newer?** Stations number their revisions, and the higher number wins, whenever it arrives. A tie goes to the station whose name sorts last, and then to the higher SHA-256. So a revision number that's far too high hides every later upload that's numbered below it.
- **When may an unfinished upload be cleared away?** Its other fragments may be on a node that's down, so it's kept until a newer version is fully stored, however long that takes.

## Rules that must always hold
1. A read gives me exactly the bytes of one uploaded version, never a mixture of two.
2. No version is discarded until a newer one of the same scene is confirmed fully stored.
3. Two copies of one fragment count as one toward recovery.
4. A substitute keeps a parked fragment until its home has it, or rule 2 lets it go.
5. Once the faults stop, the newest recoverable version ends up whole on its home nodes, with nothing older and nothing parked.
6. If the report says that a version survives N losses, it survives any N.
