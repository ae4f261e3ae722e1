# Notes

## Open questions
None.

## Rules that must always hold
1. A file whose trailer has the wrong length or ring count goes to the rejects folder, and adds nothing to the report.
2. A scan's line is in the report before its file leaves the drop folder, even if the power fails.
3. No scan is counted twice, and no file or report line is lost or overwritten, on a network share either.
4. A scan that the logger is still writing is left alone.
5. A volume is never negative.
6. The volume, the box, `unseen_percent` and which echoes are strays don't depend on the angle at which a ring starts. Each reading stays at the angle at which it was taken.
7. Encoding a decoded ring gives back the same bytes, zeros and all.
8. A reading with no echo is never taken for rock at the scanner, and never widens the box.
9. `unseen_percent` is always a number from 0 to 100.
10. Overbreak and underbreak are never negative. The planned volume, plus overbreak, less underbreak, is the scan's volume but for rounding.
11. A scan that a plan fits has its line in both reports before it leaves the drop folder, and never a second for the same plan.
12. Neither figure, nor the choice of plan, depends on the angle at which a ring starts.
13. A plan is never changed, and the report's lines are the same with plans or without.
14. With `--despike`, a scan gets the figures that it would get without it if each stray were a 0. Without it, no echo is left out.
15. `--despike` never changes which folder a file goes to, or a byte of it.
16. No line comes from a plan with two solid pieces that share over 1 m³.

## Other rules
- Other programs' subfolders, symbolic links and pipes are ignored.
- A file leaves by way of .cavity-intake, a folder that the intake keeps inside the drop folder. A file that a crash leaves there is taken in from there, under its own name. Until it has gone, a newer file of that name can't be moved. That goes for a name that ends in .tmp or .part too, and such a file stays there if it can't be moved on.
- A name that's taken in the archive or the rejects folder gets a number, as in a.cav.2. The report keeps the logger's name, and its hash tells such scans apart.
- A file with the contents of one that's already in the report is archived without a second line. The report is searched for its hash, so a spreadsheet may save it with other line ends, quotes, names or number formats, with semicolons or tabs, sorted, or with more columns.
- A file with a bad header or a bad ring is rejected at once too, and so is one that's larger than any scan, or has fewer than two rings with an echo.
- A file that's known to be open for writing waits for its close, however long that takes. Linux only tells that of the intake's own user's files, unless it runs as root. Another user's open file waits for its close or for the settle time.
- The folder is also checked every 2 seconds, since a write from another machine to a network share sends no event.
- A file that can't be read, compared with the plans, reported or moved stays in the drop folder, and is tried again every 30 seconds. The others carry on. A scan gets its line in the report first, so it may have that while it waits for a plan or for the overbreak report.
- A report with a zero byte in it, such as one saved in UTF-16 or as a workbook, gets no lines. Scans wait in the drop folder until it's saved as CSV again, and the intake won't start on it.
- Only one intake can watch a drop folder, but several can share a report and an archive.
- Each line is added by saving the whole report under its name, so that a crash can't leave part of a line. Follow it with `tail -F`, and not `tail -f`.
- In the report, a name's control characters and invalid bytes become U+FFFD, and a name that a spreadsheet would run as a formula gets a ' in front.
- A report has the last column if its first line has `unseen_percent` as a whole word, in small letters. A heading such as `my_unseen_percent` doesn't count.
- Volumes are in cubic meters and coordinates in meters, to three places. Percentages are to one place.
- What's said here of the report's zero bytes, sharing, saving and names goes for the overbreak report too. A line there is found by its two hashes, each as a whole cell after the first, so a plan may be named for a hash.
- Neither report can be one of the plans. That exits with 2.
- A folder, a symbolic link or a pipe with a plan's name is skipped, and the log says so. Skipped plans are logged again for each scan.
- A plan that changes while the plans are being read makes the scan wait too, as if it were open for writing.
- A plan's 20 MB is 20,000,000 bytes. It may begin with a byte-order mark. A face can't count back with a negative number, or end in a comment.
- A plan may be in several pieces, or have a hollow inside it. It's skipped if some pieces point in and others out, or if one is inside another and isn't a hollow, however small it is. A hollow belongs to the smallest solid piece around it.
- A cubic centimeter is allowed for rounding. So a plan of just 1 m³ counts, two pieces may share just 1 m³, and a plan that shares just half doesn't fit.
- A plan's triangle with two corners at the same place is left out before the plan is checked. One with three different corners in a line stays.
- An echo's neighbors are found by going past the ring's end if need be, as rule 6 requires. So an echo only lacks two others on each side if its ring has fewer than five.
- A scan keeps its first line in each report, whether or not `--despike` was on then. If it's dropped again, the log and any line for a new plan go by the option as it is now.
