# Reviews
Of the bugs below, two still stand: the S-shaped contrast curve, and the target that's askew or slow. A stuck counter is now refused.

## 2027-01-08, of 788c7fd

### Bugs, worst first
In 1 and 2, every output runs forward, the tape is plain, and the scan has 20 more lines than the target has rows. Each line sees a blend of two rows, and the camera's response is applied to that blend, v.

1. **Clipping one way gives a wrong delay, on a target of bars.**
   - Input: the target is the standard one's first row, 8 times over, for 12 outputs of 1,024 pixels (or 3 of 64). The tape is 20. The camera is overexposed and sends min(255, 1.5 × v), so no sample is below 30. Red meets the target at line 4.3, green at 8.6 and blue at 12.3.
   - Right: green's delay is 4.3, so 0, 4, 8 or a refusal. That's rule 7, and README.md says "A delay is refused as distorted if clipping could have moved it to another line." None of its limits applies.
   - Got: `delays in lines: red 0, green 5, blue 8`, saved with exit code 0. Every later picture would have a fringe, on rows that are marked complete.
   - It's the same with a noise of 2 levels, and right with a gain of 1 or 1.25. It can also come out too low: for 3 outputs of 64, tape of 235, a gain of 3 and starts of 4.2, 7.85 and 12.2, green's 3.65 is saved as 3. Random trials gave wrong delays with crushed blacks too, on targets of 4 to 16 rows. The standard target never got one from clipping one way.
2. **A camera with an S-shaped contrast curve gets a wrong delay near halfway, on the standard target.**
   - Input: the standard target for 12 outputs of 1,024 (or 3 of 64), on tape of 128. The camera sends 128 + 120 × tanh((v − 128) / 64), so its samples run from 19 to 237 and none is clipped. Red meets the target at line 4.3, green at 8.75 and blue at 12.3.
   - Right: exit code 3, naming green. README.md says "4.45 to 4.55 are refused", and the nearest line is 4. The owner accepted a limit for clipping both ways, but README.md gives none for a curve.
   - Got: `red 0, green 5, blue 8`, saved with exit code 0. A delay of exactly 4.5 was accepted at 14 of 20 starts within a line (3 outputs of 64), and at 10 with 85 in place of the curve's 64. A linear camera is refused, as it should be.
3. **A scan that's overwritten in place during `assemble` gives a clean picture of two tapes.**
   - Input: clean scans A and B of different tapes, each with 12 outputs of 1,024 and counters 0 to 39,999. The delays are 0, 4, 8. Start assembling A, and 40 ms later run `dd if=B of=A bs=1M conv=notrunc`.
   - Right: one tape's picture, or "it changed while it was being read", as `cp B A` got. Rule 2 forbids a complete row with colors from different places.
   - Got: exit code 0. The picture had 2,824 complete rows of A, 37,152 of B, and 16 with colors from both and an alpha of 255. One core does the same. It takes matching counters and an overwrite during the run, so it should be rare.

### Known gaps, for the owner to decide
README.md or NOTES.md names each of these, and each was tried.
- **`frames --flawed` can save nothing when most of a scan is unreadable.** With one byte gone from record 100 of 1,000, the picture has 108 rows, and the report says `damaged: 900 records` and `frames: 0 of 3 saved`. The exit code is 1, but nothing says that the picture stops early. Should it, or should the later records be searched for?
- **A stuck counter passes as clean.** If it sticks at line 99 while 900 more lines of tape go by, they're dropped as `repeated: 900 records`, with exit code 0 and no flawed frame. If it misses one step, 8 complete rows mix colors from different places. Should a repeat with different samples be a flaw?
- Already accepted by the owner, and still so: clipping at 16 and 235 saves a delay of 4.35 as 5. An output that repeats one uneven line exits with 0, as does one with a bit stuck only in its pixels.

### What else was tried
Nothing else went wrong, except as the second item says.
- About 7,000 random scans through `assemble` and `frames` on 1, 2 and 4 cores, against a separate model's pixels, flaws, counts and exit codes. They mixed repeats, losses, damage, frozen runs of 63 to 65 lines, cut files, and counters that wrap or go back.
- About 26,000 random calibrations, each with and without repeats, over varied targets, tapes, noise and camera responses. These found 1 and 2. One other saved 2.23 as 3, from a faint, smooth target of 16 rows that spanned 4 levels with no noise. That isn't counted, since a real scan has noise.
- A target that passes twice or never, two scans joined, and several lost lines in a calibration.
- Links, pipes, odd and 255-byte names, `--out` as an input, three runs to one name, signals, and a scan that's truncated or renamed over while in use.
- 65,535 outputs, zones of 65,535 pixels, a delay of 65,535, a million gaps, and calibrating 3,072 outputs. Each took under 2 s.

## 2027-01-08, of 238613e
The code is the same as above, so those bugs still stand. This review looked elsewhere.

### Bugs, worst first
In each, every output runs forward, the tape is plain, and the scan has 20 more lines than the target has rows. Each line sees a linear blend of two rows, with no clipping or noise. The target is the standard one and the tape is 128, except in 2. The starts are the lines on which red, green and blue meet the target. Two separate simulated cameras showed each bug.

1. **A stuck bit gets a wrong delay saved, even a whole one, and `calibrate` doesn't mention the fault.**
   - Input: 3 outputs of 2,048, with starts of 4.3, 8.3 and 12.3. Green's output has bit 7 stuck high, in its test samples as well as its pixels.
   - Right: 0, 4, 8 or a refusal, by rule 7. README.md gives no limit for a faulty output, and the scan shows the fault: `assemble` on it says `output 1 (green, columns 0-2047) has bit 7 stuck high on lines 0-83`.
   - Got: `delays in lines: red 0, green 5, blue 8`, saved with exit code 0. Once the wire is mended, scans would pass as clean with green a line out, on rows that are marked complete.
   - With a noise of 2 levels, 20 of 60 mixes of start and delay were wrong. Bit 6 does it too, and so does either bit stuck low. For 12 outputs of 1,024 with bit 6 stuck high in all of them, and starts of 4.4, 8.6 and 12.4, green's 4.2 is saved as 5. With several outputs for each color and just one faulty, I saw no wrong delay.
2. **A short target with a plain dark row gets a wrong delay from a perfect camera.**
   - Input: 3 outputs of 2,048, with starts of 4.3, 8.5 and 12.3, on tape of 20. The target has two rows: the standard one's first, and then one that's all 32.
   - Right: 0, 4, 8 or a refusal, by rule 7. README.md's limit is for a target with "few pixels in a zone", where the tape happens to fit. This one has 4,096, and the tape has no pattern.
   - Got: `red 0, green 5, blue 8`, saved with exit code 0. It's right on tape of 128.
   - With a noise of 1 level it's the same, and it also happened with 6 and 12 outputs. With the two rows swapped, 4.8 can be saved as 4. Taller targets with plain rows got none wrong, so it should be rare.
3. **A target that's askew, or tape that's a little slow, gets a delay near halfway accepted.**
   - Input: 3 outputs of 2,048, with starts of 4.3, 8.85 and 12.3 at the middle column. The target's left edge comes 1 line earlier than that and its right edge 1 line later, a slant of 0.06°. So green's delay is 4.55 in every column.
   - Right: exit code 3, naming green. README.md says "4.45 to 4.55 are refused", and the nearest line is 5. It asks for a target that's lined up, but also says that one "a little askew" is tested, and gives no limit.
   - Got: `red 0, green 4, blue 8`, saved with exit code 0. Half that slant is refused, as it should be.
   - Likewise with no slant, for 12 outputs of 1,024 and tape that moves 0.97 of a row on each line: starts of 4.3, 8.8 and 12.3 get green's 4.5 saved as 4. At 0.99 and 1.01, such delays were always refused. No saved delay was more than 0.57 of a line out in either case, so the harm is small.

### Known gaps, for the owner to decide
- **A counter that goes back to before the scan's first line is taken for a gap.** Counters 100 to 199 and then 99 are refused, but with the advice to raise `--max-gap`. With `--max-gap 4294967295`, `frames --rows 0-10` accepts them, and reports a picture of 4,294,967,304 rows with exit code 1. The counter wraps, so that's a possible reading. Should so large a step always count as going back?
- **An unsteady lamp isn't noticed.** README.md says that it has to be steady. A flicker of 12% got 2 wrong delays saved in 450 scans of targets with 4 or 8 rows, and 20 more that should have been refused as halfway. The standard target got none in 150.

### What else was tried
- About 60,000 calibrations, with no panic and no output given the wrong color, zone or direction on the standard target. They had sideways shifts, color crosstalk, lens shading, hot pixels, dust, dropouts, dim light, and targets with margins, ramps or slants. Besides the bugs, I saw delays that were wrong or too near halfway from heavy sensor lag or crosstalk, and from tiny targets or ones that span a single level. Those aren't counted.
- The standard target for 3 to 96 outputs, at every zone width up to 69 and ten larger ones. All calibrate, except that a width of 1 is rightly ambiguous.
- Targets of up to 16,000 rows, and delays of 65,535.3 and 65,535.7. The slowest was 7,016 rows of random pixels, at 56 s, which README.md's rule for cut-off passes predicts.
- A 4.4 GB scan, as one picture and as one PNG, with every complete row compared with the tape.
- A scan that grows during a run, a kill and then another run, and a folder's name that's taken during a run.
- Inputs through /dev/stdin, outputs to devices, closed standard streams, file permissions, and odd profiles and PPM headers.
- Limits on file size and open files. With only 8, 10 or 14 open files allowed, `frames` fails and leaves its hidden folder, despite rule 12. That isn't counted, since no real setting is so low.
