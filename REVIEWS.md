# Reviews

## 2027-01-07, at 2458700

### Bugs
**1. A plan that holds the same stope twice is counted twice, with no warning.** An export has a coarse and a fine copy of one solid:

    python3 test/make_plan.py 2 1 > plans/p.obj
    python3 test/make_plan.py 2 2 |
      awk '$1 == "f" { for (i = 2; i <= NF; i++) $i += 8 } 1' >> plans/p.obj
    python3 test/make_scan.py > drop/a.cav

- Right: the plan is skipped, and the log says why. NOTES.md skips a plan if one piece "is inside another and isn't a hollow". No faces cross, so README.md's limit doesn't apply. One copy alone gives 24000.000 planned, 1597.452 overbreak and 1609.726 underbreak.
- Seen: `a.cav,p.obj,48000.000,23987.726,0.000,24012.274,0.0,50.0,0.0`. All the overbreak is hidden, and the line stays for good.
- Copies with 2 and 5 cells, or 4 and 10, do the same. With 1 and 3, or 1 and 7, the plan is skipped.

**2. A blind spot makes a dense scan take minutes against a large plan.** This needs both to be near their limits. The plan is `test/make_plan.py 2 214`, of 19.6 MB. The scan is of the stope in the ticket's case 6, with 65,535 readings in each ring, and a ring at each degree.

| Rings | File | Time |
|-|-|-|
| 0 to 180 degrees | 47 MB | 31 s |
| 0 to 145 | 38 MB | 158 s |
| 45 to 135 | 24 MB | 226 s |

- Right: about the time of the whole scan, or less, since there are fewer readings. Nearly every real scan has a blind spot, and README.md's longest time is 95 s, for a scan of 472 MB.
- Seen: the times above, during which other scans wait. With 3,600 readings in each ring, 45 to 135 degrees takes 19 s against this plan, and 0.4 s against one of 5,000 triangles.

### For the owner to decide
Each of these follows the rules as they're written, and could still hurt a user.
- **Should a plan whose pieces overlap be skipped?** Take case 7's plan, and add a drift as a second block, from 511980, 7250000, -830 to 512010, 7250005, -825. Against case 6's first scan, overbreak falls from 1596.961 to 1096.961, though only 50 m³ of the drift is in that overbreak. The log gives no warning.
- **Should a plan that's far larger than the void win?** Beside case 7's plan, a block of 200 m on each side around the stope is chosen, since it shares most. That gives 0.000 overbreak and 7976013.166 underbreak. So one outline of a level in the folder hides the overbreak of every stope inside it.
- **Should a line say whether `--despike` was on?** Take in case 7's scan without it, and drop it again with it. Both reports keep 21587.836. Add a comment to the plan and drop it once more: the overbreak report then has that scan as both 21587.836 and 23984.753 m³.
- **Should strays that pass be flagged?** In case 6's scan, 400 for readings 10, 11 and 12 of every sixty gives 22464.899 m³, which is 6% low, with 0.0 unseen and `strays: 0`. If the ring at 90 degrees keeps only readings 0 to 2 and a glint of 500000 at 90, it gives 64079.853 m³ and a box that's 508 m long, with 64.4 unseen.
- **Should a scan wait for a plan that's half copied?** That plan is skipped, and an older one that fits gets the line. Only the log shows it.
- **Should a line that's saved over come back?** An engineer opens the report, a scan arrives, and they save their older copy. The scan is in the archive with no line, and nothing says so.
- **Should the intake refuse the other report's heading?** Restarted with `--report` and `--overbreak` swapped, it adds each line to the wrong file, under the wrong columns, with no warning.
- **Should new lines follow a report that's been saved with semicolons?** They keep their commas and decimal points, so one file has both forms.

### Tried, with nothing wrong
- `--despike` on 1,500 random tilted scans, with zeros, ties and the longest ranges. The log's counts agree with a separate model. Both reports agree with the same scans with their strays zeroed, and with their rings rotated.
- Five kinds of largest scan. The option makes them at most 1.4 times as slow.
- The ticket's cases 7 and 8. Plans that are empty, flat, in UTF-16, 2 billion meters wide or have 500 hollows, and corners with `nan`, `inf` and other odd numbers.
- Names with line breaks, quotes, formulas, invalid bytes or 255 bytes, and names that are used twice.
- Links for the report and the folders. Replacing or clearing them while it runs.
- 105 kills among 600 good and damaged files, a backlog of 4,000, scans that are written four bytes at a time, and a busy drop folder. Nothing was lost or counted twice.

Not tried: a real power failure, a network share or another user's files.

### What's called proved
In a scratch copy, all 119 claims still proved with each of these slips. README.md now says that these jobs are only tested.
- The overbreak line takes the first plan in the list, and not the one that was chosen.
- The chosen plan is dropped for any void over 100 m³, so the scan is archived with no overbreak line.
- The scan's first ring is left out before the box and the volume are worked out.
