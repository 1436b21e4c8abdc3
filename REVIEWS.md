# Reviews

## 2027-01-08, of 788c7fd

### Bugs, worst first
In 1 and 2, every output runs forward, the tape is plain, and the scan has 20 more lines than the target has rows. Each line sees a blend of two rows, and the camera's response is applied to that blend, v.

1. **Clipping one way gives a wrong delay, on a target of bars.**
   - Input: the target is the standard one's first row, 8 times over, for 12 outputs of 1,024 pixels (or 3 of 64). The tape is 20. The camera is overexposed and sends min(255, 1.5 × v), so no sample is below 30. Red meets the target at line 4.3, green at 8.6 and blue at 12.3.
   - Right: green's delay is 4.3, so 0, 4, 8 or a refusal. That's rule 7, and README.md says "A delay is refused as distorted if clipping could have moved it to another line." None of its limits applies.
   - Got: `delays in lines: red 0, green 5, blue 8`, saved with exit code 0. Every later picture would have a fringe, on rows that are marked complete.
   - It's the same with a noise of 2 levels, and right with a gain of 1 or 1.25. It can also come out too low: for 3 outputs of 64, tape of 235, a gain of 3 and starts of 4.2, 7.85 and 12.2, green's 3.65 is saved as 3. Random trials gave wrong delays with crushed blacks too, on targets of 4 to 16 rows. The standard target never got one from clipping one way.
2. **A camera with an S-shaped contrast curve gets a wrong delay near halfway, on the standard target.**
   - Input: the standard target for 12 outputs of 1,024 (or 3 of 64), on tape of 128. The camera sends 128 + 120 × tanh((v − 128) / 64), so its samples run from 19 to 237 and none is clipped. Red meets the target at line 4.3, green at 8.75 and blue at 12.3.
   - Right: exit code 3, naming green. README.md says "4.45 to 4.55 are refused", and the nearest line is 4. The owner accepted a limit for clipping both ways, but README.md gives none for a curve.
   - Got: `red 0, green 5, blue 8`, saved with exit code 0. A delay of exactly 4.5 was accepted at 14 of 20 starts within a line (3 outputs of 64), and at 10 with 85 in place of the curve's 64. A linear camera is refused, as it should be.
3. **A scan that's overwritten in place during `assemble` gives a clean picture of two tapes.**
   - Input: clean scans A and B of different tapes, each with 12 outputs of 1,024 and counters 0 to 39,999. The delays are 0, 4, 8. Start assembling A, and 40 ms later run `dd if=B of=A bs=1M conv=notrunc`.
   - Right: one tape's picture, or "it changed while it was being read", as `cp B A` got. Rule 2 forbids a complete row with colors from different places.
   - Got: exit code 0. The picture had 2,824 complete rows of A, 37,152 of B, and 16 with colors from both and an alpha of 255. One core does the same. It takes matching counters and an overwrite during the run, so it should be rare.

### Known gaps, for the owner to decide
README.md or NOTES.md names each of these, and each was tried.
- **`frames --flawed` can save nothing when most of a scan is unreadable.** With one byte gone from record 100 of 1,000, the picture has 108 rows, and the report says `damaged: 900 records` and `frames: 0 of 3 saved`. The exit code is 1, but nothing says that the picture stops early. Should it, or should the later records be searched for?
- **A stuck counter passes as clean.** If it sticks at line 99 while 900 more lines of tape go by, they're dropped as `repeated: 900 records`, with exit code 0 and no flawed frame. If it misses one step, 8 complete rows mix colors from different places. Should a repeat with different samples be a flaw?
- Already accepted by the owner, and still so: clipping at 16 and 235 saves a delay of 4.35 as 5. An output that repeats one uneven line exits with 0, as does one with a bit stuck only in its pixels.

### What else was tried
Nothing else went wrong, except as the second item says.
- About 7,000 random scans through `assemble` and `frames` on 1, 2 and 4 cores, against a separate model's pixels, flaws, counts and exit codes. They mixed repeats, losses, damage, frozen runs of 63 to 65 lines, cut files, and counters that wrap or go back.
- About 26,000 random calibrations, each with and without repeats, over varied targets, tapes, noise and camera responses. These found 1 and 2. One other saved 2.23 as 3, from a faint, smooth target of 16 rows that spanned 4 levels with no noise. That isn't counted, since a real scan has noise.
- A target that passes twice or never, two scans joined, and several lost lines in a calibration.
- Links, pipes, odd and 255-byte names, `--out` as an input, three runs to one name, signals, and a scan that's truncated or renamed over while in use.
- 65,535 outputs, zones of 65,535 pixels, a delay of 65,535, a million gaps, and calibrating 3,072 outputs. Each took under 2 s.
