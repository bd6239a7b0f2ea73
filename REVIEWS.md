# Reviews

## 2027-01-08, at ecdf00b

I found no wrong answer, panic or lost data beyond what README.md warns of. Three large inputs take minutes where seconds would do.

### What I tried
- About 56,000 random scripts in small layouts, with faults a few ticks apart, stand-ins, backups and restores. After each I took as many nodes as the report allowed, and checked that the version or a newer one was left. I also checked convergence, reads, that nothing follows a `settle`, and rule 9's deadline. None failed.
- Odd scripts: empty, with a byte-order mark, CR LF, tabs or bad UTF-8, names that are commands, repeated settings and uploads, and restores with no backup. 150 storms print the same as their printed scripts.
- The limits: a scene of 0 bytes and one of 4,294,967,295, a storm with 256 homes and 16 substitutes, a wait of 10,000,000 ticks, and batches of up to 100,000 scenes.

### Bugs
Each input is piped to `tmp/main --quiet run -`, as `stet build` makes it. The times are from 4 cores, with up to four runs at once. The output was right each time.

1. **A report just after a home fails takes time that grows with the square of the scenes.**

       { echo 'crash 7'; seq -f 'upload scene%.0f 1 kiruna size=9' 100000; echo 'wait 100'; echo 'crash 0'; }

   It should take about 30 s, as it does without the last line, since a crash takes no time and the report has the same rows. It took 303 s. With `wait 40` added at the end, which is more to simulate, it took 40 s. With 40,000 scenes of the default size, the crash takes the run from 10 s to 47 s.

2. **Reading back every scene takes time that grows with the square of the scenes.**

       { seq -f 'upload scene%.0f 1 kiruna size=9' 40000; echo settle; seq -f 'read scene%.0f' 40000; }

   It should take seconds, since each read is of one 9-byte scene, and the run takes 9 s without them. It took 124 s. test/batch.sh is there to rule out such growth, but reads only a tenth of its scenes.

3. **Uploading many revisions of one scene at once takes time that grows with their square.** Few users would have this input.

       { seq -f 'upload alps %.0f kiruna size=9' 40000; echo settle; }

   It should take about the 9 s that as many uploads of different scenes do. It took 172 s. At the default size, 10,000 revisions took 13 s, and 20,000 took 47 s.

### For the owner to decide
README.md or NOTES.md names each of these, so none is a bug, but each could hurt a user.

1. **Should a restore straight after a wipe be allowed to fail?** That's the obvious way to write the drill.

       upload alps 1 kiruna
       settle
       backup 0 1 2 3 4 5
       upload alps 2 troll
       settle
       crash 7
       wait 50
       wipe 0 1 2
       restore 0 1 2 3 4 5
       settle
       read alps

   All of revision 1 is restored. 31 ticks later, nodes 3, 4 and 5 discard it "as alps/2/troll/1152e5 is fully stored", though that has only 3 fragments left. Both versions end up `partial`, and the read fails. Only a `report` within those 31 ticks gives a warning. Restoring again after 40 ticks mends it, as README.md says.

The owner has already settled the next two as rules, and they behave as written.

2. **A correction under the same revision number can be lost.** With `upload alps 1 troll`, `settle`, `upload alps 1 kiruna` and `settle`, the second upload gets `6 of 6 acknowledged`, and is then discarded for the first.
3. **A read can go back a revision, and doesn't say so.** With revision 1 settled, `upload alps 2 troll stop-after=4`, `wait 7` and `read alps` give revision 2. After `wait 15` and `crash 0`, the next read gives revision 1.

## 2027-01-08, second review, at a71cb41

I looked where the review above didn't, and found no wrong answer, panic or lost data beyond what README.md and NOTES.md name. Two more kinds of read take minutes where seconds would do. The code hasn't changed, so the three bugs above are still open.

### What I tried
- About 110,000 random scripts, with up to 18 homes and 7 substitutes. None broke a rule. They checked that:
  - a read bears out `readable`, `readable behind the cut` and `out of reach`;
  - CAN LOSE holds when the losses come one at a time, with restarts, heals and restores between them;
  - keepers are those that README.md's three steps give, and stand-ins keep to rule 8 and are counted rightly;
  - in a stream of revisions, with substitutes coming and going, no read fails or misses an acknowledged upload, and discards keep to rule 7;
  - `report`, `backup` and `--quiet` change nothing in a run, and `settle` does just what as long a `wait` does;
  - a script without backups prints just what it did at 2e035a7, before the ticket.
- The command line: missing, repeated and out-of-range options, a script that's a folder, a link, a pipe or UTF-16, a full disk for the output, and a run's echoed commands fed back in.
- How time and memory grow: replacing, parking, rebuilding, standing in for and restoring 16,000 scenes, 16,000 stations, a storm of 100,000 incidents, and many scenes on 256 homes.

### Bugs
Each input is piped to `tmp/main --quiet run -`. The times are from 4 cores, with up to four runs at once.

1. **Reads that fail take time that grows with the square of the scenes.** This is how a user would check what a loss has cost.

       { seq -f 'upload scene%.0f 1 kiruna size=9' 16000; echo settle; echo 'wipe 0 1 2'; seq -f 'read scene%.0f' 16000; }

   It should take seconds, since each read is of one 9-byte scene, and the run takes 3 s with `wait 200` in place of the reads. It took 189 s, and 5,000 scenes of the default size took 18 s. It may be the same fault as bug 2 above, but it shows on much smaller input: without the wipe, this run takes 13 s.

2. **Many reads of one scene by one station take time that grows with their square.** Few users would have this input.

       { echo 'upload alps 1 kiruna'; echo settle; yes 'read alps' | head -50000; }

   It should take about the 2 s that it does when each read has a station of its own. It took 151 s, and 16,000 reads took 19 s.

### For the owner to decide
None of these breaks a stated rule, but each could hurt a user.

1. **Should a restore straight after a crash be allowed to fail?** This is like question 1 above, but no disk is wiped, and README.md's "What to watch for" warns only of a wipe.

       crash 0
       upload alps 1 kiruna
       settle
       backup 6
       restart 0
       settle
       crash 7
       wait 50
       crash 0 1 2
       restore 6
       settle
       read alps

   The restore puts a fourth fragment within reach. 31 ticks later, node 6 releases it as "now at home", though that home is down, and the read fails. A `report` in between shows the fragment in parentheses. A second `restore 6` mends it.

2. **Should `--quiet` hide that `settle` gave up?** With `cluster stand-in-after=20000`, `upload alps 1 kiruna`, `settle`, `crash 0` and `settle`, it prints `stand-ins made: 0` and exits with 0. Someone comparing two delays, as README.md suggests, would think that this one costs nothing. The only hint is `At tick 10040`.
3. **Should README.md say how much memory a wide cluster needs?** NOTES.md says only that every fragment is kept in memory. With `cluster data=200 parity=56 substitutes=16`, uploading and settling 100 scenes of 1,000 bytes took 2.7 GB, and 300 took 6.3 GB. Just 10 scenes, and then `network late=100` and `wait 200`, took 4.9 GB and 64 s. I didn't go on until memory ran out.
4. **Should a long wait be quick when nothing is happening?** Uploading 1,000 scenes and then `wait 86400` took 77 s. With one scene and a home down, a million ticks take 3 s, so waiting out the longest `stand-in-after` would take hours.
