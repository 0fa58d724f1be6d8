# Reviews

## 2027-01-07, of commit 8548303
One bug was found. It needs a rare event, but it gives wrong pixels with no warning.

### Bug: after a switch of encoders, wrong lines can run on past the band, to the end of the frame
**Input.** The format is `Format.new(400, 400, 10, 200, 400, band_lines: 16)`. One new encoder codes `Scene.tunnel.line(format, row, 0)` for each row, and its bytes are `a`. Another new one codes `Scene.tunnel.line(format, row, 1)`, and its bytes are `b`. A new decoder is given `a[..200 * 267]` and then `b[200 * 267..]`. That's a cable that switches at slot 267 between two cameras that were started together.

**The right answer.** Rows 272 to 399 are the second encoder's, as its `last_line()` gave them. README.md's "The odds and the limits" says that such a switch is like a very long gap, which can "give wrong lines to the end of a band", and this band ends with row 271. Rule 13 of NOTES.md also has the picture back by row 272. Every slot that those rows need arrives whole and in order, from one encoder.

**What it did.** All 134 rows from 266 to 399 came out as `:decoded`, with pixels that neither encoder sent, and none as `:lost`. After row 271, one pixel is off by 953 of 1023 in a group that declares an error of 2.

Of the switches at slots 1 to 399, 8 give wrong lines beyond the switch's band. It can lose later bands too. A switch at slot 123 gives wrong rows from 122 to 239, and then loses rows 240 to 255.

The owner has accepted that two runs can't be told apart. This is only about how far the harm goes.

### Known gaps, for the owner to decide
README.md or NOTES.md names each of these, so none is counted as a bug. The cable is README.md's.
- **The default format has no guards, so damage is often silent.** Of 100 single flipped bits in a smooth picture, 40 changed the decoded lines with no `:lost` at all. A decoder with the wrong mosaic gave 796 wrong lines of 800, all as decoded. README.md's first example, which callers will copy, is such a format.
- **Two runs can be joined into one frame.** Slots 0 to 99 of one encoder, and then another's from slot 150, gave one frame with 97 rows of the first and 240 of the second. The last ticket settled this.
- **A little added data can add a whole frame of lost lines.** With bands of 16, two repeated slots, or 1,000 bytes of noise before slot 111, turned 800 lines into 1,200. Only 4 lines were really lost. A caller that counts frames gets one too many.
- **Tissue's mean error can be the worst of the three zones.** The demo's chart with `--slot 82 --band 16` has 23.1 in tissue, 15.8 in glare and 18.4 in darkness.
- **A huge buffer is slow.** With 16 MiB, a line takes about 0.5 ms to code and decode, where a camera at 30 frames a second has 0.08. It takes 4.5 ms with `--width 2 --slot 19 --band 2`.
- **A camera that stops in a frame leaves its last lines on the way.** With bands of 16, 100 rows in gave 97 out.

One message is slightly off, and harms nobody. A guarded slot of 16,777,233 bytes is refused with "can't carry more than 16777216 bytes", though 16,777,232 is accepted.

### What was tried, and was right
All of this used optimized builds, of the demo and of a separate program that added the package as README.md says.
- **A separate encoder that follows FORMAT.md,** on 1,500 random formats, half of them guarded. They had every depth and mosaic, the slowest cables, the least buffers, short groups, and levels that were adjacent, extreme or on the edge of needing marks. The bytes, pixels, settings and times of arrival all matched. So did a decoder that started at the second frame.
- **45,000 damaged guarded cables,** with flips, drops, noise, repeats and gaps of whole frames, half of them near where the numbers go back to 0. No line was wrong or out of order, no frames were mixed, and cutting the bytes differently changed nothing. With only flips or short breaks, each line came out once. A band whose slots were all whole was lost only where a break made two slots share a byte, which rule 13 allows.
- A camera that starts again at eight places, and guarded ends with different levels.
- 20,000 frames through one link, whose memory didn't grow.
- The demo at a format's limits and just past them, and the mean errors in README.md's tables.

## 2027-01-07, a second review, of commit a0ee604
No new bug was found. The one above is still open, and its input still gives 134 wrong rows.

### More gaps, for the owner to decide
Each follows from FORMAT.md, so none is counted as a bug. Unless it says otherwise, each is the tunnel on README.md's cable, with bands of 16.
- **Without guards, a dead cable gives a picture.** With every byte `0xff` from slot 200 of two frames, 601 of 800 lines were wrong, and none was lost. With zeros, the rest of that frame was lost, but the next was decoded as flat gray with a declared error of 0. With guards, both gave lost lines and no wrong ones.
- **With guards, a frozen picture isn't reported.** After three frames, the third's bytes were repeated ten times, as a stuck receive buffer might. All 5,200 lines came out as decoded, though the slots' numbers went back each time. A line has no frame number, so the caller isn't told that it's old.
- **A frame that a restart cuts short can go unreported.** NOTES.md says that its rest is reported as lost. That happens only once more than `delay()` of its rows have gone in, as FORMAT.md says. After a whole frame, 3 more rows and a new encoder's frame gave no lost line, where 4 rows gave 399. With a buffer of 4,000 bytes, 22 rows went unreported. One of the two pages should change.
- **One damaged slot that passes its check is enough for wrong lines.** README.md says that the real odds are far better than it works out, "since a line needs at least two slots in a row to pass". But the others may be undamaged. In `Format.new(16384, 16, 12, 20600, 20600, band_lines: 16)`, flipping the cable's bits 20, 32,787, 131,091 and 163,858 gave 14 wrong lines of 16, all as decoded. Those bits were chosen to pass, so rule 11 stands, but that sentence promises too much.
- **A slip of one bit loses the picture for good, even with guards.** With one bit dropped at byte 20,000 of two frames, 97 lines were decoded and all the later ones were lost. The decoder only searches whole bytes, so the cable's receiver has to keep them aligned.
- **A larger buffer recovers more slowly from noise,** which README.md's table of buffer sizes doesn't show. With no bands, the burst's noise ends at row 219. Rows 230 to 233 then have a mean error of 0.6 with 400 bytes, and 5.0 with 4,000.

### What was tried, and was right
This used the demo, and a separate program that added the package.
- **148,932 restarts:** at every byte of two frames in six small guarded formats, with up to a frame of zeros, ones or noise before the new encoder. All of its lines were decoded, and no line was wrong.
- **30,000 cables with whole slots swapped, reversed, overwritten or replayed.** Every line whose slots arrived in one run was decoded on time. None was wrong or out of order, and no frames were mixed.
- **One real encoder and decoder, for 4.3 billion slots,** which is past where the numbers go back to 0. Most were in the pauses of 770 small frames. Every line matched.
- **A caller's mistakes.** Changing a format or `last_line()`, failing or decoding inside `receive`, and keeping a slot past the next `encode` don't compile. Using a copy of either end in mid-frame doesn't disturb the original.
- **Precision.** From 66 to 520 bytes a slot, a faster cable never raised a scene's mean error by 7%. Flat pictures of all 1,024 levels were exact on the slowest cable. Sending the tunnel through ten times settled at a mean error of 0.92, from 0.77.
- **Speed.** Both benchmarks beat README.md's rates. Given a byte at a time, a guarded decoder still searched at 61 MB a second.
- The demo's `--pictures` with odd names, links and two runs at once, and absurd options. An optimized and a development build drew the same pictures in four formats.
- Scenes at negative and huge frame numbers, `stet release`, and `stet prove deps` from the caller.
