# Notes

## Open questions about the spec
- **Should tissue that was taken for darkness or glare be able to get out?** Zones are judged from decoded pixels, so that they needn't be sent. While noise elsewhere keeps the buffer nearly full, dim tissue below darkness is rounded to darkness, and so is judged to be darkness again. On the README's cable, tissue at 70 of 1023 comes out as 16 for the rest of the frame, and with a slot of 70 bytes, tissue at 266 comes out as 10. That's within the declared error. The encoder could send each group's zone instead, at the cost of a bit a group.
- **It gives no sizes or rates.** The caller chooses the picture's size, the bits in a pixel, the cable's rate and the buffer's size. A cable that's too slow for one bit a pixel is refused.
- **Should a buffer be refused if it's many slots long?** The spec wants a small buffer, a few lines in memory and almost no delay, but gives no number. We accept up to 16 MiB, which on the README's cable is a delay of 83,887 lines.
- **Is there a pause between frames?** We assume that there is, as on most sensors. The cable runs on for a few line times after a frame's last line, and so empties the buffer.
- **Can the cable flip bits?** The spec doesn't say so, so there's no checksum. If a group is too large or has impossible codes, the decoder reports the rest of the frame's lines as lost. Other damage gives wrong pixels, without a report, until the frame ends. Of 1,000 single flips in the tunnel on the README's cable, 403 gave pixels beyond their declared error and no report at all. A byte that's dropped or added isn't recovered from, since nothing marks a frame's start.
- **What are glare and darkness?** We take a group for glare if all of its predictions are in the top eighth of the range, and for darkness if all are in the bottom sixteenth.

## Rules that must always hold
1. The buffer never overflows, whatever the camera sees, even pure noise.
2. Every pixel that I get is within the error that's declared for its group.
3. The decoder works out the same settings as the encoder, and the same pixels.
4. Each line that goes in comes out once, in order, after a fixed delay. None is skipped.
5. The cable carries the same number of bytes in every line time.
6. Glare and darkness lose precision before tissue does. In every format that's accepted, tissue declares no more error than they would have in its place, or than a group of theirs just before it.
7. Neither end keeps more than a few lines and the buffer, however tall or long the video is.

## Other rules
- A format's width is from 2 to 65,536 and its height from 1 to 65,536. A slot and the buffer can each have up to 16 MiB.
- Each line takes time in proportion to the buffer's size as well as its width, so a buffer of thousands of slots is slow.
- If the camera stops partway through a frame, up to `delay()` lines stay on the way until more of that frame is coded. There's no call that ends a frame early.
- A line's short last group takes as much of the cable's time as a full one.
- Glare and darkness are judged from the decoded lines above, so tissue just below them gets their larger error for a line or two. It can keep it to the frame's end if it's within that error of them, and so can a feature that's one pixel wide.
