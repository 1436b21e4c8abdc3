# Notes

## Open questions
- Should a scan that's only touched while it's read be refused? For now it is, since that can't be told from an overwrite of records that hadn't been read yet.
- Should all of a growing scan's records be compared again, to catch more overwrites? For now only its first and last are, which keeps its speed.

## Rules that must always hold
1. Assembly only moves pixel values. Every sample of every intact record is in the picture once, unchanged, unless that record is an exact repeat or the scan is refused.
2. A row's red, green and blue come from the same place on the tape, or the row is marked incomplete.
3. A lost or damaged line never shifts the rows after it, and is never filled in from its neighbors.
4. Calibration is refused when the target fits more than one arrangement equally well.
5. Assembly never passes a scan as clean if it has lost lines or a faulty output.
6. A picture or profile is never left half written. A refusal keeps the old one, and no run overwrites its own input.
7. Within the limits that README.md gives, an accepted delay is the whole line nearest to the true one, wherever the target began.
8. No picture, frame, profile, report or refusal depends on the number of cores.
9. An assembly that's asked to stop leaves the old picture or the whole new one, and no other file.
10. Each row of a frame is exactly that row of `assemble`'s picture. Unless frames are chosen, every row is in one.
11. A frame is called flawed exactly when it is, and `--flawed` alone never leaves one out.
12. A folder of frames is whole or absent, and never replaces anything. A refusal, a failed write or a request to stop leaves nothing behind.
13. A line that arrives intact twice in a row, with the same samples, gives the same picture, frames, profile and exit code as if it had arrived once.
14. The report counts every record that was passed over, once.
15. No profile is saved from a scan with a wrong test sample on an intact line.
16. Within the limits that README.md gives, nothing is saved from a scan that was overwritten while it was read.

## Other rules
- Each output has to be placed by its own samples. A target that would only settle an output by elimination is refused.
- A refusal gives a fit's start as its nearest line. A start whose nearest line leaves no line to spare at an end of the scan is refused.
- If several delays are too near halfway, the refusal names them all.
- A scan is too noisy if, in any zone, halfway between two lines is within about 4.2 standard errors of the measured delay.
- Once every output has a fit, clipping both ways is refused before anything else, and by that output's color. Its samples are counted on the lines nearest to the target's rows.
- The checks for cut-off passes, other distortion and wrong test samples come last, in that order, so any other refusal is given first.
- A refusal for a target with too few different rows names the first color whose start is in doubt, which may be the one with no delay.
- Another pass goes unseen if less than about a quarter of it is in the scan. That only matters when a delay is nearly as long as the target, or longer.
- A target of one row is usually refused unless it begins on a line. Since gain doesn't matter, it fits both lines equally well.
- A faulty output doesn't make its rows incomplete.
- A damaged record before the first intact line or after the last is counted, but gets no rows, since its place on the tape is unknown.
- Records have a fixed size, and there's no search for the next one. If bytes are missing from the middle of a file, all the records after them are reported as damaged.
- Lost lines don't end an output's frozen run, and don't count toward its 64 lines.
- A scan that's found to have changed is refused for that, in place of any flaw that was found in it. If only its modification time shows that, it first gets a quarter of a second to grow.
- A target file that changes while it's being read is an error, with exit code 2.
- A line that was lost during a frozen run gives a frame lost lines, but not that faulty output, since none of its pixels are there.
- A damaged record that stands for no lost line makes no frame flawed, though the exit code is 1.
- `--rows` that begins past the picture's last row is a bad option. If the scan is refused too, that refusal is given.
- `frames` reads a scan twice: once to check it, and once to draw. It's refused as changed if the two disagree.
- While one run is saving a folder, another to the same name fails at once with exit code 2.
- A folder can't be named like an unfinished one, such as `.partial-tree-of-frames`.
- If only the last sync fails, once the whole folder has its name, the folder stays and the exit code is 2.
- A scan has to be a file, and a picture has to go to one. Pipes are refused.
- A profile may be written by hand. Only the differences between its delays matter, and each delay is at most 65,535 lines.
- A signal ends the command silently. If it comes just after the new file or folder is in place, the report isn't printed.
- A signal that was ignored when the command started stays ignored, as Ctrl-C is after a script's `&`.
- If the report can't be printed, the exit code is 2, though the picture, profile or folder has been saved.
