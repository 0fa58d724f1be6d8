# Notes

## Open questions about the spec
- **Can the cable flip bits?** The spec doesn't say so, so there's no checksum. If a group is too large or has impossible codes, the decoder reports the rest of the frame's lines as lost. Other damage gives wrong pixels, without a report, until the frame ends. Of 1,000 single flips in the tunnel on the README's cable, 389 gave pixels beyond their declared error and no report at all. A byte that's dropped or added isn't recovered from, since nothing marks a frame's start.

## Rules that must always hold
1. The buffer never overflows, whatever the camera sees, even pure noise.
2. Every pixel that I get is within the error that's declared for its group.
3. The decoder works out the same settings as the encoder, and the same pixels.
4. Each line that goes in comes out once, in order, after a fixed delay. None is skipped.
5. The cable carries the same number of bytes in every line time.
6. Glare and darkness lose precision before tissue does. In every format that's accepted, tissue declares no more error than they would have in its place, or than a group of theirs just before it.
7. Neither end keeps more than a few lines and the buffer, however tall or long the video is.
8. A group is called glare or darkness just when everything that the camera measured in it is that bright or that dark, and both ends agree.

## Other rules
- The cable has to carry at least 21 bits for each group of a line, which is one for each pixel and five more.
- A format's width is from 2 to 65,536 and its height from 1 to 65,536. A slot and the buffer can each have up to 16 MiB.
- Each line takes time in proportion to the buffer's size as well as its width, so a buffer of thousands of slots is slow.
- The camera has to pause between frames, since the cable runs on for `delay()` line times after a frame's last line.
- If the camera stops partway through a frame, up to `delay()` lines stay on the way until more of that frame is coded. There's no call that ends a frame early.
- A line's short last group takes as much of the cable's time as a full one.
