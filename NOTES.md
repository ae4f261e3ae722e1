# Notes

## Open questions
None.

## Rules that must always hold
1. A file whose trailer has the wrong length or ring count goes to the rejects folder, and adds nothing to either report.
2. Before a scan leaves the drop folder, its line is in the report, and in the overbreak report if a plan fits it, even if the power fails.
3. No scan is counted twice, in the report or against the same plan.
4. No file or report line is lost or overwritten, on a network share either. No byte of a scan or a plan is changed, and no option changes which folder a valid or a damaged file goes to.
5. A scan that the logger is still writing is left alone.
6. No volume, overbreak or underbreak is negative, and `unseen_percent` is a number from 0 to 100. The planned volume, plus overbreak, less underbreak, is the scan's volume but for rounding.
7. No figure in either report, nor the choice of plan, nor which echoes are strays, depends on the angle at which a ring starts. Each reading stays at the angle at which it was taken.
8. Encoding a decoded ring gives back the same bytes, zeros and all.
9. A reading with no echo is never taken for rock at the scanner, and never widens the box. With `--despike`, a stray counts as just such a reading, and no other echo is ever left out.
10. No line comes from a plan with two solid pieces that share over 1 m³.

## Other rules
### The drop folder
- Other programs' subfolders, symbolic links and pipes are ignored.
- The folder is checked every 2 seconds as well as watched, since a write from another machine to a network share sends no event.
- A file that's known to be open for writing waits for its close, however long that takes. Linux only tells that of the intake's own user's files, unless it runs as root. Another user's open file waits for its close or for the settle time.
- A file with a bad header or a bad ring is rejected at once, and so is one that's larger than any scan, or has fewer than two rings with an echo.
- A file that a crash leaves in .cavity-intake is taken in under its own name, even if that ends in .tmp or .part. Until it has gone, a newer file of that name can't be moved. One with such an ending stays there if it can't be moved on.
- A name that's taken in the archive or the rejects folder gets a number, as in a.cav.2. The report keeps the logger's name, and its hash tells such scans apart.
- Only one intake can watch a drop folder, but several can share both reports and an archive.

### Both reports
- A scan gets its line in the main report first, so it may have that while it waits for a plan or for the overbreak report.
- Each line is added by saving the whole report under its name, so that a crash can't leave part of a line. Follow it with `tail -F`, and not `tail -f`.
- A report with a zero byte in it, such as one saved in UTF-16 or as a workbook, gets no lines. Scans wait in the drop folder until it's saved as CSV again, and the intake won't start on it.
- In the name of a scan or a plan, control characters and invalid bytes are written as U+FFFD, and a name that a spreadsheet would run as a formula gets a ' in front. The file itself keeps its name.
- A hash in a name mustn't pass for a scan's own. So a comma, semicolon or double quote just before one is written as U+FFFD too, and so is a double quote just after one. Any 64 digits and small letters from a to f count as a hash. A plan may be named for a hash.
- The main report has its last column if its first line has `unseen_percent` as a whole word, in small letters. A heading such as `my_unseen_percent` doesn't count.
- If a scan is dropped again, the log and any line for a new plan go by `--despike` as it is now.

### Plans
- A folder, a symbolic link or a pipe with a plan's name is skipped, and the log says so. Skipped plans are logged again for each scan.
- A plan that changes while the plans are being read makes the scan wait, as if it were open for writing.
- A plan's 20 MB is 20,000,000 bytes. It may begin with a byte-order mark. A face can't count back with a negative number, or end in a comment. A triangle with three different corners in a line isn't left out.
- A plan is skipped if some pieces point in and others out, or if one is inside another and isn't a hollow, however small it is. A hollow belongs to the smallest solid piece around it.
- A cubic centimeter is allowed for rounding. So a plan of just 1 m³ counts, two pieces may share just 1 m³, and a plan that shares just half doesn't fit.
