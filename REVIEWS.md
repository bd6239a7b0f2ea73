# Reviews

## 2027-01-08, at ecdf00b

I found no wrong answer, panic or lost data beyond what README.md warns of. Three large inputs take minutes where seconds would do.

### What I tried
- About 56,000 random scripts in small layouts, with faults a few ticks apart, stand-ins, backups and restores. After each I took as many nodes as the report allowed, and checked that the version or a newer one was left. I also checked convergence, reads, that nothing follows a `settle`, and rule 9's deadline. None failed.
- Odd scripts: empty, with a byte-order mark, CR LF, tabs or bad UTF-8, names that are commands, repeated settings and uploads, and restores with no backup. 150 storms print the same as their printed scripts.
- The limits: a scene of 0 bytes and one of 4,294,967,295, a storm with 256 homes and 16 substitutes, a wait of 10,000,000 ticks, and batches of up to 100,000 scenes.

### Bugs
Each input is piped to `tmp/main --quiet run -`, as `stet build` makes it. The times are from 4 cores, with up to four runs at once. The output was right each time.

1. **A report just after a home fails takes time that grows with the square of the scenes.**

       { echo 'crash 7'; seq -f 'upload scene%.0f 1 kiruna size=9' 100000; echo 'wait 100'; echo 'crash 0'; }

   It should take about 30 s, as it does without the last line, since a crash takes no time and the report has the same rows. It took 303 s. With `wait 40` added at the end, which is more to simulate, it took 40 s. With 40,000 scenes of the default size, the crash takes the run from 10 s to 47 s.

2. **Reading back every scene takes time that grows with the square of the scenes.**

       { seq -f 'upload scene%.0f 1 kiruna size=9' 40000; echo settle; seq -f 'read scene%.0f' 40000; }

   It should take seconds, since each read is of one 9-byte scene, and the run takes 9 s without them. It took 124 s. test/batch.sh is there to rule out such growth, but reads only a tenth of its scenes.

3. **Uploading many revisions of one scene at once takes time that grows with their square.** Few users would have this input.

       { seq -f 'upload alps %.0f kiruna size=9' 40000; echo settle; }

   It should take about the 9 s that as many uploads of different scenes do. It took 172 s. At the default size, 10,000 revisions took 13 s, and 20,000 took 47 s.

### For the owner to decide
README.md or NOTES.md names each of these, so none is a bug, but each could hurt a user.

1. **Should a restore straight after a wipe be allowed to fail?** That's the obvious way to write the drill.

       upload alps 1 kiruna
       settle
       backup 0 1 2 3 4 5
       upload alps 2 troll
       settle
       crash 7
       wait 50
       wipe 0 1 2
       restore 0 1 2 3 4 5
       settle
       read alps

   All of revision 1 is restored. 31 ticks later, nodes 3, 4 and 5 discard it "as alps/2/troll/1152e5 is fully stored", though that has only 3 fragments left. Both versions end up `partial`, and the read fails. Only a `report` within those 31 ticks gives a warning. Restoring again after 40 ticks mends it, as README.md says.

The owner has already settled the next two as rules, and they behave as written.

2. **A correction under the same revision number can be lost.** With `upload alps 1 troll`, `settle`, `upload alps 1 kiruna` and `settle`, the second upload gets `6 of 6 acknowledged`, and is then discarded for the first.
3. **A read can go back a revision, and doesn't say so.** With revision 1 settled, `upload alps 2 troll stop-after=4`, `wait 7` and `read alps` give revision 2. After `wait 15` and `crash 0`, the next read gives revision 1.
