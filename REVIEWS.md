# Reviews

## 2027-01-07, of commit 8548303
One bug was found. It needs a rare event, but it gives wrong pixels with no warning.

### Bug: after a switch of encoders, wrong lines can run on past the band, to the end of the frame
**Input.** The format is `Format.new(400, 400, 10, 200, 400, band_lines: 16)`. One new encoder codes `Scene.tunnel.line(format, row, 0)` for each row, and its bytes are `a`. Another new one codes `Scene.tunnel.line(format, row, 1)`, and its bytes are `b`. A new decoder is given `a[..200 * 267]` and then `b[200 * 267..]`. That's a cable that switches at slot 267 between two cameras that were started together.

**The right answer.** Rows 272 to 399 are the second encoder's, as its `last_line()` gave them. README.md's "The odds and the limits" says that such a switch is like a very long gap, which can "give wrong lines to the end of a band", and this band ends with row 271. Rule 13 of NOTES.md also has the picture back by row 272. Every slot that those rows need arrives whole and in order, from one encoder.

**What it did.** All 134 rows from 266 to 399 came out as `:decoded`, with pixels that neither encoder sent, and none as `:lost`. After row 271, one pixel is off by 953 of 1023 in a group that declares an error of 2.

Of the switches at slots 1 to 399, 8 give wrong lines beyond the switch's band. It can lose later bands too. A switch at slot 123 gives wrong rows from 122 to 239, and then loses rows 240 to 255.

The owner has accepted that two runs can't be told apart. This is only about how far the harm goes.

### Known gaps, for the owner to decide
README.md or NOTES.md names each of these, so none is counted as a bug. The cable is README.md's.
- **The default format has no guards, so damage is often silent.** Of 100 single flipped bits in a smooth picture, 40 changed the decoded lines with no `:lost` at all. A decoder with the wrong mosaic gave 796 wrong lines of 800, all as decoded. README.md's first example, which callers will copy, is such a format.
- **Two runs can be joined into one frame.** Slots 0 to 99 of one encoder, and then another's from slot 150, gave one frame with 97 rows of the first and 240 of the second. The last ticket settled this.
- **A little added data can add a whole frame of lost lines.** With bands of 16, two repeated slots, or 1,000 bytes of noise before slot 111, turned 800 lines into 1,200. Only 4 lines were really lost. A caller that counts frames gets one too many.
- **Tissue's mean error can be the worst of the three zones.** The demo's chart with `--slot 82 --band 16` has 23.1 in tissue, 15.8 in glare and 18.4 in darkness.
- **A huge buffer is slow.** With 16 MiB, a line takes about 0.5 ms to code and decode, where a camera at 30 frames a second has 0.08. It takes 4.5 ms with `--width 2 --slot 19 --band 2`.
- **A camera that stops in a frame leaves its last lines on the way.** With bands of 16, 100 rows in gave 97 out.

One message is slightly off, and harms nobody. A guarded slot of 16,777,233 bytes is refused with "can't carry more than 16777216 bytes", though 16,777,232 is accepted.

### What was tried, and was right
All of this used optimized builds, of the demo and of a separate program that added the package as README.md says.
- **A separate encoder that follows FORMAT.md,** on 1,500 random formats, half of them guarded. They had every depth and mosaic, the slowest cables, the least buffers, short groups, and levels that were adjacent, extreme or on the edge of needing marks. The bytes, pixels, settings and times of arrival all matched. So did a decoder that started at the second frame.
- **45,000 damaged guarded cables,** with flips, drops, noise, repeats and gaps of whole frames, half of them near where the numbers go back to 0. No line was wrong or out of order, no frames were mixed, and cutting the bytes differently changed nothing. With only flips or short breaks, each line came out once. A band whose slots were all whole was lost only where a break made two slots share a byte, which rule 13 allows.
- A camera that starts again at eight places, and guarded ends with different levels.
- 20,000 frames through one link, whose memory didn't grow.
- The demo at a format's limits and just past them, and the mean errors in README.md's tables.
