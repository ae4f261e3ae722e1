# Reviews

## 2027-01-07, at 2458700

### Bugs
**1. A plan that holds the same stope twice is counted twice, with no warning.** An export has a coarse and a fine copy of one solid:

    python3 test/make_plan.py 2 1 > plans/p.obj
    python3 test/make_plan.py 2 2 |
      awk '$1 == "f" { for (i = 2; i <= NF; i++) $i += 8 } 1' >> plans/p.obj
    python3 test/make_scan.py > drop/a.cav

- Right: the plan is skipped, and the log says why. NOTES.md skips a plan if one piece "is inside another and isn't a hollow". No faces cross, so README.md's limit doesn't apply. One copy alone gives 24000.000 planned, 1597.452 overbreak and 1609.726 underbreak.
- Seen: `a.cav,p.obj,48000.000,23987.726,0.000,24012.274,0.0,50.0,0.0`. All the overbreak is hidden, and the line stays for good.
- Copies with 2 and 5 cells, or 4 and 10, do the same. With 1 and 3, or 1 and 7, the plan is skipped.

**2. A blind spot makes a dense scan take minutes against a large plan.** This needs both to be near their limits. The plan is `test/make_plan.py 2 214`, of 19.6 MB. The scan is of the stope in the ticket's case 6, with 65,535 readings in each ring, and a ring at each degree.

| Rings | File | Time |
|-|-|-|
| 0 to 180 degrees | 47 MB | 31 s |
| 0 to 145 | 38 MB | 158 s |
| 45 to 135 | 24 MB | 226 s |

- Right: about the time of the whole scan, or less, since there are fewer readings. Nearly every real scan has a blind spot, and README.md's longest time is 95 s, for a scan of 472 MB.
- Seen: the times above, during which other scans wait. With 3,600 readings in each ring, 45 to 135 degrees takes 19 s against this plan, and 0.4 s against one of 5,000 triangles.

### For the owner to decide
Each of these follows the rules as they're written, and could still hurt a user.
- **Should a plan whose pieces overlap be skipped?** Take case 7's plan, and add a drift as a second block, from 511980, 7250000, -830 to 512010, 7250005, -825. Against case 6's first scan, overbreak falls from 1596.961 to 1096.961, though only 50 m³ of the drift is in that overbreak. The log gives no warning.
- **Should a plan that's far larger than the void win?** Beside case 7's plan, a block of 200 m on each side around the stope is chosen, since it shares most. That gives 0.000 overbreak and 7976013.166 underbreak. So one outline of a level in the folder hides the overbreak of every stope inside it.
- **Should a line say whether `--despike` was on?** Take in case 7's scan without it, and drop it again with it. Both reports keep 21587.836. Add a comment to the plan and drop it once more: the overbreak report then has that scan as both 21587.836 and 23984.753 m³.
- **Should strays that pass be flagged?** In case 6's scan, 400 for readings 10, 11 and 12 of every sixty gives 22464.899 m³, which is 6% low, with 0.0 unseen and `strays: 0`. If the ring at 90 degrees keeps only readings 0 to 2 and a glint of 500000 at 90, it gives 64079.853 m³ and a box that's 508 m long, with 64.4 unseen.
- **Should a scan wait for a plan that's half copied?** That plan is skipped, and an older one that fits gets the line. Only the log shows it.
- **Should a line that's saved over come back?** An engineer opens the report, a scan arrives, and they save their older copy. The scan is in the archive with no line, and nothing says so.
- **Should the intake refuse the other report's heading?** Restarted with `--report` and `--overbreak` swapped, it adds each line to the wrong file, under the wrong columns, with no warning.
- **Should new lines follow a report that's been saved with semicolons?** They keep their commas and decimal points, so one file has both forms.

### Tried, with nothing wrong
- `--despike` on 1,500 random tilted scans, with zeros, ties and the longest ranges. The log's counts agree with a separate model. Both reports agree with the same scans with their strays zeroed, and with their rings rotated.
- Five kinds of largest scan. The option makes them at most 1.4 times as slow.
- The ticket's cases 7 and 8. Plans that are empty, flat, in UTF-16, 2 billion meters wide or have 500 hollows, and corners with `nan`, `inf` and other odd numbers.
- Names with line breaks, quotes, formulas, invalid bytes or 255 bytes, and names that are used twice.
- Links for the report and the folders. Replacing or clearing them while it runs.
- 105 kills among 600 good and damaged files, a backlog of 4,000, scans that are written four bytes at a time, and a busy drop folder. Nothing was lost or counted twice.

Not tried: a real power failure, a network share or another user's files.

### What's called proved
In a scratch copy, all 119 claims still proved with each of these slips. README.md now says that these jobs are only tested.
- The overbreak line takes the first plan in the list, and not the one that was chosen.
- The chosen plan is dropped for any void over 100 m³, so the scan is archived with no overbreak line.
- The scan's first ring is left out before the box and the volume are worked out.

## 2027-01-07, a second look, at 0f6f3ef
The code hasn't changed since the review above, so its two bugs still stand.

### Bugs
**1. A half-copied plan that's in several pieces is used as if it were whole.** This plan has two blocks, one after the other, and the scan arrives when 16 of its 28 lines have been copied:

    python3 test/make_plan.py 11 > whole.obj
    python3 test/make_plan.py -20 |
      awk '$1 == "f" { for (i = 2; i <= NF; i++) $i += 8 } 1' >> whole.obj
    exec 3> plans/p.obj; head -n 16 whole.obj >&3
    python3 test/make_scan.py > drop/a.cav

- Right: no line from this plan yet. README.md says that "a plan that's only partly copied when a scan arrives is skipped". The whole plan gives 48000.000 planned and 800.076 overbreak.
- Seen: `a.cav,p.obj,24000.000,23987.726,8795.857,8808.131,36.6,36.7,0.0`, with no warning, though the plan was still open for writing. The line stays for good. Dropping the scan again adds the right one below it, under the same two names.
- The cut needn't fall just between the pieces. A 1.1 MB plan in two pieces was cut at each multiple of 16 KiB, and 4 of those 67 files got a line.

**2. On a disk like NFS, a scan that takes the name of one that's leaving is lost.** This was seen on a simulated share, and needs a logger that reuses a name at just that moment. NFS refuses a rename that mustn't replace anything (`stet doc io.rename_new`), so the intake was run with that refusal and a 2 ms round trip:

    strace -f -o /dev/null -e inject=renameat2:error=EINVAL \
      -e inject=linkat:delay_exit=2000 tmp/main --drop drop …

Write one scan as drop/a.part, and another as drop/a.cav. As soon as drop/.cavity-intake/a.cav exists, rename a.part to a.cav.

- Right: both are reported and archived. NOTES.md's rule 3 says that no file is lost, and README.md that such a scan is "still reported" and that no file is removed. Neither rules out a share.
- Seen: the second scan is deleted, with no line and nothing in the log. Twenty such pairs left 20 files and 20 lines. All 40 were kept with the refusal but no delay, and with an ordinary rename that was delayed as long.
- On such a disk, a kill at that moment also leaves two copies in the archive, with one line. README.md says that only of a power failure.

**3. One plan with thousands of small hollows makes every scan take minutes,** even a scan of another stope. It takes an unusual plan, so this is the least of the three. The scan is test/make_scan.py's, and the plan is `test/make_plan.py 0 200` followed by the output of:

    for k in range(HOLLOWS):
        x, y, z = 511991 + k % 25, 7249993 + k // 25 % 16, -834 + k // 400
        for a, b, c in (0, 0, 0), (.5, 0, 0), (0, .5, 0), (0, 0, .5): print("v", x + a, y + b, z + c)
        for f in (1, 2, 3), (1, 4, 2), (1, 3, 4), (2, 4, 3): print("f", *(240002 + 4 * k + i for i in f))

| Hollows | Plan | Time |
|-|-|-|
| 0 | 17.1 MB | 1.2 s |
| 100 | 17.1 MB | 3.6 s |
| 2,000 | 17.4 MB | 64 s |
| 8,000 | 18.6 MB | 215 s |

- Right: a few seconds. NOTES.md allows hollows, and README.md gives 2 s for such a scan against a plan of 20 MB.
- Seen: the times above, with the right planned volumes. With 2,000 hollows, a scan that's 500 m higher, which no plan fits, still takes 60 s. A plan of 5.7 MB with 5,000 hollows takes 70 s.

### For the owner to decide
Each of these follows the rules as they're written, and could still hurt a user. The scan is the first of the ticket's case 6.
- **Should rings that are missing from the file count as unseen?** Without its rings from 61 to 149 degrees, the scan gives 16607.972 m³, which is 31% low, with 0.0 unseen. With those rings there but all 0, it gives the same volume and 54.0 unseen.
- **Should a revised plan win over the one that it replaces?** Keep a plan that matches the void, and beside it add a revision that's 4 m narrower. The old one shares more, so the line has 0.245 overbreak, and not about 3,200. A revision that lies inside the old plan never shares more.
- **Should the log say when a second plan fits?** If the void is two stopes that were mined side by side, just as planned, the smaller counts as the other's overbreak: 11193.164 m³, or 87.4%.
- **Should a tiny plan fit a large void?** If the stope's own plan is missing, a slot of 120 m³ inside it gets the line, with 19889.0% overbreak.
- **Should a title above the report's heading turn off `unseen_percent`?** New lines then stop at the hash, and nothing says so.
- **Should one failure to list the drop folder end the intake?** A single simulated stale handle, as a share may give, makes it exit with 1. Scans then wait until it's restarted.

### Tried, with nothing wrong
- About 2,400 random tilted scans against blocks, with the scanner on or a millimeter from a face, an edge or a corner. The volume, whether the plan fits, and both figures for the 276 that fit agree with a separate model. The only differences were from rounding, a billion meters from the origin.
- SIGTERM at 14 moments around a comparison with eight plans, and then a restart. Both reports always came out the same.
- Two intakes that share both reports and the archive through symbolic links, with 1,200 files of 900 scans.
- A report with another owner, an ACL, a byte-order mark or 200,000 lines, and one that's a pipe. A name that's taken 19,999 times in the archive. Files of 100 GB as a scan and as a plan.
- Standard error closed or full, `nohup`, the longest `--settle`, and a logger that reopens its file for every 16 bytes without blocking.
- A file or a link in place of `.cavity-intake`, an archive that moves to another disk, and simulated failures to sync, lock and watch.

Not tried: a real power failure, a real network share or running as another user. The issue left out the check on what's called proved.
