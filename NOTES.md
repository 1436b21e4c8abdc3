# Notes

## Open questions
SPEC.md is a short brief, so these were decided without the owner.

- **What does the camera really send?** No format is given, so README.md defines one: 8-bit samples, and on each line a counter, two test samples for each output and a checksum. The plant's frame grabber has to write it, or needs a converter.
- **What does one output read?** Taken to be one zone of neighboring pixels in one color row, with all zones equally wide. A camera whose outputs take odd and even pixels isn't handled.
- **How close is "equally well"?** Noise breaks exact ties, so fits whose correlations are less than 0.02 apart count as equal. Each output has to be placed by its own samples: a target that would only settle an output by elimination is refused too.
- **Is a delay always a whole number of lines?** Taken to be so, since correcting part of a line would alter pixel values.
- **Should a faulty output make its rows incomplete?** Taken not to. Its values are kept as they came, and the report and the exit code tell of it.

## Rules that must always hold
1. Assembly only moves pixel values. Every sample of an intact line is in the picture once, unchanged.
2. A row's red, green and blue come from the same place on the tape, or the row is marked incomplete.
3. A lost or damaged line never shifts the rows after it, and is never filled in from its neighbors.
4. Calibration is refused when the target fits more than one arrangement equally well.
5. Assembly never passes a scan as clean if it has lost lines or a faulty output.
6. A picture or profile is never left half written. A refusal keeps the old one, and no run overwrites its own input.

## Other rules
- A damaged record before the first intact line or after the last is counted, but gets no rows, since its place on the tape is unknown.
- Records have a fixed size, and there's no search for the next one. If bytes are missing from the middle of a file, all the records after them are reported as damaged.
- Lost lines don't end an output's frozen run, and don't count toward its 64 lines.
- A scan that's still being written is assembled as far as it went when it was opened.
- A scan has to be a file, and a picture has to go to one. Pipes are refused.
- A profile may be written by hand. Only the differences between its delays matter, and each delay is at most 65,535 lines.
- If the report can't be printed, the exit code is 2, though the picture or profile has been saved.
