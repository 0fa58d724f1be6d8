# Notes

## Open questions about the spec
None.

## Rules that must always hold
1. The buffer never overflows, whatever the camera sees, even pure noise.
2. On an undamaged cable, the decoder works out the same settings and pixels as the encoder, and every pixel is within the error that's declared for its group.
3. Each line that goes in comes out once, in order, after a fixed delay. Only bytes that are dropped or added can upset that, and on an undamaged cable no line is lost.
4. The cable carries the same number of bytes in every line time.
5. Glare and darkness lose precision before tissue does. In every format that's accepted, tissue declares no more error than they would have in its place, or than a group of theirs just before it, even in the band before.
6. A group is called darkness just when everything that the camera measured in it is at or below the format's dark level, and glare just when it's all at or above the glare level. Both ends agree, however close the levels are.
7. The levels never change which slots and buffers are accepted, the worst error or the delay.
8. Neither end keeps more than a few lines, a few slots and the slots that a full buffer takes, however tall or long the video is. A guarded encoder or decoder may keep 16 bytes more for each slot of its delay.

In a guarded format, which is one that has a band size:

9. A line that I'm given as decoded is the line that was sent, with its row, pixels and settings, and with its frame's number as its encoder counted, whenever the decoder joined and whatever was lost. No other line has a number. One flipped bit in a slot is always noticed. Any other accident, such as a gap of under 100 frames or an encoder with another format or other levels, gets through less than once in a billion times. Telling two runs of a camera apart is a limit that README.md gives.
10. Rows come out in order, from 0 to the last and round again, whatever arrives. Lines of two frames are never handed over as one frame. If a break drops or adds less than a slot, every line comes out exactly once.
11. Damage doesn't last. Flipped bits in slot `s` lose at most that frame's rows from `s - delay` to the end of the band that has row `s`, or to the last row if `s` is in the pause. Once any damage stops, the picture is back by the first band that starts after the next two whole slots, with the usual delay. A new decoder can start at any byte.
12. After a switch at the start of slot `s` between two encoders that are in step, every band that starts at row `s` or later is the second encoder's, with the usual delay, whatever the pictures, the band size and the delay. The rows from `s - delay` up to that band may be wrong or lost.
13. The results don't depend on how the bytes are cut into pieces, and searching keeps up with the cable.

## Other rules
- The cable has to carry at least 21 bits for each group of a line, which is one for each pixel and five more. A short last group takes as much of the cable's time as a full one.
- A format's width is from 2 to 65,536 and its height from 1 to 65,536. A slot can have up to 16 MiB, not counting its guard.
- A band can be taller than the picture, which is then one band.
- Making either end asks the heap for at most `7 * width + buffer_bytes + 2 * slot_bytes + 256` bytes. With guards, a decoder may ask for two slots more and 4 bytes for each slot of its delay, and an encoder for `7 * width + (delay + 2) * slot_bytes + 256` in all.
- Each line takes time in proportion to the buffer's size as well as its width, so a buffer of thousands of slots is slow.
- If the camera stops partway through a frame, up to `delay()` lines stay on the way until more of that frame is coded. There's no call that ends a frame early.
- A guarded decoder goes on reporting lost lines at the cable's rate while it's given only noise.
- Breaks with no whole slot between them count as one, so two short ones side by side can be a longer break.
- After a longer break, the lost lines that fill in come out all at once, when the first whole slot arrives.
