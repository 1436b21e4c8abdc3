# Notes

## Rules that must always hold
1. Assembly only moves pixel values. Every sample of every intact record is in the picture once, unchanged, unless that record is an exact repeat or the scan is refused.
2. A row's red, green and blue come from the same place on the tape, or the row is marked incomplete. A lost or damaged line never shifts the rows after it, and is never filled in from its neighbors.
3. A scan never passes as clean if it has lost lines or a faulty output.
4. A line that arrives intact twice in a row, with the same samples, gives the same picture, frames, profile and exit code as if it had arrived once. The report of a picture counts every record that was passed over, once.
5. Each row of a frame is exactly that row of `assemble`'s picture. Unless frames are chosen, every row is in one.
6. A frame is called flawed exactly when it is, and `--flawed` alone never leaves one out.
7. Calibration is refused when the target fits more than one arrangement equally well.
8. No profile is saved from a scan with a wrong test sample on an intact line.
9. Within the limits that README.md gives, an accepted delay is the whole line nearest to the true one, wherever the target began.
10. A picture, a profile or a folder of frames is saved whole or not at all. A refusal leaves what was there, and a failed write or a request to stop leaves that or the whole new one. None of them leaves any other file.
11. No run overwrites its own input, and a folder of frames never replaces anything.
12. Within the limits that README.md gives, nothing is saved from a scan that was overwritten while it was read.
13. No picture, frame, profile, report or refusal depends on the number of cores.

## Other rules

### Calibrating
- Each output has to be placed by its own samples. A target that would only settle an output by elimination is refused.
- A refusal gives a fit's start as its nearest line.
- A target is refused as ambiguous if its rows are nearly the negatives of their neighbors (a correlation below -72%), since a pass between two lines would look like plain gray.
- A pass that's cut off by an end of the scan is scored as if its missing rows were plain tape. A refusal for a second pass only says that the target may have passed twice.
- Between two lines, each line is taken to see a blend of two rows. A color's start is the average of its outputs' starts.
- If several delays are too near halfway, the refusal names them all.
- A scan is too noisy if, in any zone, halfway between two lines is within about 4.2 standard errors of the measured delay.
- Once every output has a fit, the refusals come in this order: clipping both ways, outputs or delays that can't be settled, a pass that's cut off, other distortion, too few different rows, and wrong test samples.
- An output that clips both ways is refused by its color. Its samples are counted on the lines nearest to the target's rows.
- A delay is refused as distorted if clipping could have moved it to another line.
- An output counts as clipped one way if two of its samples on a line of the target are 0 or 255, or an eighth of those on the line before or after it. Its start is then uncertain by half a line, halved for each full change of pattern from one row to the next. The standard target has about 20.
- A target that's very short, or whose rows hardly change, is measured by its ends. It's refused as distorted if a pattern on the tape there could have moved a delay. It's also measured with the line before it and the line after, and refused for too few different rows if the two disagree by enough to change a delay.
- A refusal for a target with too few different rows names the first color whose start is in doubt, which may be the one with no delay.
- A refusal for wrong test samples names every such output, as `assemble` does. Frozen runs don't count, since plain tape can cause them, and repeats aren't mentioned.
- A target of one row is usually refused unless it begins on a line. Since gain doesn't matter, it fits both lines equally well.
- A target file that changes while it's being read is an error, with exit code 2.

### Reading a scan
- A scan has to be a file, and a picture has to go to one. Pipes are refused.
- A profile may be written by hand. Only the differences between its delays matter, and each delay is at most 65,535 lines.
- If an intact record has the last one's counter but differs in any sample, even a test sample, every command refuses the scan with exit code 2.
- A faulty output doesn't make its rows incomplete.
- A damaged record before the first intact line or after the last is counted, but gets no rows, since its place on the tape is unknown. Like any damaged record that stands for no lost line, it makes no frame flawed, though the exit code is 1.
- Lost lines don't end an output's frozen run, and don't count toward its 64 lines. They give a frame lost lines, but not that faulty output, since none of its pixels are there.
- A scan that's found to have changed is refused for that, in place of any flaw that was found in it. If only its modification time shows that, it first gets a quarter of a second to grow.

### Frames
- A frame has from 1 to 1,000,000 rows, and its overlap is 0 by default. The last frame is the first that reaches the picture's last row.
- Frames are uncompressed 8-bit RGBA.
- Given both `--rows` and `--flawed`, a frame has to meet both.
- `--rows` may end past the picture's last row, but is a bad option if it begins there. If the scan is refused too, that refusal is given.

### Saving and stopping
- The parent of a folder of frames has to exist.
- If `--out` is a link, an unfinished picture is beside the file that it leads to. An unfinished folder with a very long name has numbers after `.partial-tree-`.
- While one run is saving a folder, another to the same name fails at once with exit code 2.
- A folder can't be named like an unfinished one, such as `.partial-tree-of-frames`.
- The exit code is 2 if the report can't be printed, or if a folder's last sync fails once it has its name. What was saved then stays.
- A signal ends the command silently. If it comes just after the new file or folder is in place, the report isn't printed.
- A signal that was ignored when the command started stays ignored, as Ctrl-C is after a script's `&`.
