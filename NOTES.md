# Notes

## Open questions
- **What are the logger's bytes?** SPEC.md names the parts of a scan but no layout, so README.md defines one. It has no mark for a reading with no echo, so every reading counts as a distance, even 0. If the real logger has such a mark, those readings will need filling in: with one reading in 50 at 0, a sphere comes out 6% low.
- **What does rotating a ring mean?** Here, the ring starts at another angle, and each reading still belongs to the angle at which it was taken. Moving one ring's readings to other angles twists the void, which does change its volume.
- **Is a copy of a scan under another name the same scan?** Here it is, so it gets no line of its own. A copy can't be told from a file that was renamed while it was taken in, and that mustn't be counted twice. So a scan that was dropped under the wrong name keeps that name in the report, until someone edits or removes its line.
- **Should a scan with a large blind spot be flagged or rejected?** Here it gets an ordinary line. The sample stope, scanned level but only to 145 degrees, comes out 34% low, which could hide overbreak. A column for the angles covered would show that.
- **Should new lines follow a report that's been saved with semicolons, tabs or moved columns?** Here they're always written with commas, in the original order, so a spreadsheet shows them in the wrong cells, and a total would miss them.
- **Does the logger write under a temporary name, such as a.tmp or a.part?** Here such a file is taken as soon as it's complete, so it may keep that name, and the logger's rename may fail. Those endings could be ignored, as ~ is.

## Rules that must always hold
1. A file whose trailer has the wrong length or ring count goes to the rejects folder, and adds nothing to the report.
2. A scan's line is in the report before its file leaves the drop folder, even if the power fails.
3. No scan is counted twice, and no file or report line is lost or overwritten.
4. A scan that the logger is still writing is left alone.
5. A volume is never negative.
6. A volume doesn't depend on the angle at which a ring starts.
7. Encoding a decoded ring gives back the same bytes.

## Other rules
- Other programs' subfolders, symbolic links, pipes, and names that start with a dot or end in ~ are ignored.
- A file leaves by way of .cavity-intake, a folder that the intake keeps inside the drop folder. A file that a crash leaves there is taken in from there, under its own name. Until it has gone, a newer file of that name can't be moved.
- A name that's taken in the archive or the rejects folder gets a number, as in a.cav.2. The report keeps the logger's name, and its hash tells such scans apart.
- A file with the contents of one that's already in the report is archived without a second line. The report is searched for its hash, so a spreadsheet may save it with other line ends, quotes, names or number formats, with semicolons or tabs, sorted, or with more columns.
- A file with a bad header or a bad ring is rejected at once too, and so is one that's larger than any scan.
- A file that's known to be open for writing waits for its close, however long that takes. Linux only tells that of the intake's own user's files, unless it runs as root. Another user's open file waits for its close or for the settle time.
- The folder is also checked every 2 seconds, since a write from another machine to a network share sends no event.
- A file that can't be read, reported or moved stays in the drop folder, and is tried again every 30 seconds. The others carry on.
- A report with a zero byte in it, such as one saved in UTF-16 or as a workbook, gets no lines. Scans wait in the drop folder until it's saved as CSV again, and the intake won't start on it.
- Only one intake can watch a drop folder, but several can share a report and an archive.
- Each line is added by saving the whole report under its name, so that a crash can't leave part of a line. Follow it with `tail -F`, and not `tail -f`.
- In the report, a name's control characters and invalid bytes become U+FFFD, and a name that a spreadsheet would run as a formula gets a ' in front.
- Volumes are in cubic meters and coordinates in meters, to three places.
