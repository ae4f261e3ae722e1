# Notes

## Open questions
- **What are the logger's bytes?** SPEC.md names the parts of a scan but no layout, so README.md defines one. It has no mark for a reading with no echo, so every reading counts as a distance, even 0. If the real logger has such a mark, those readings will need filling in.
- **What does rotating a ring mean?** Here, the ring starts at another angle, and each reading still belongs to the angle at which it was taken. Moving one ring's readings to other angles twists the void, which does change its volume.

## Rules that must always hold
1. A file whose trailer has the wrong length or ring count goes to the rejects folder, and adds nothing to the report.
2. A scan's line is in the report before its file leaves the drop folder, even if the power fails.
3. No scan is counted twice, and no file or report line is lost or overwritten.
4. A scan that the logger is still writing is left alone.
5. A volume is never negative.
6. A volume doesn't depend on the angle at which a ring starts.
7. Encoding a decoded ring gives back the same bytes.
