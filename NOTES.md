# Notes

## Open questions about the spec
None.

## Rules that must always hold
1. The buffer never overflows, whatever the camera sees, even pure noise.
2. On an undamaged cable, every pixel that I get is within the error that's declared for its group.
3. On an undamaged cable, the decoder works out the same settings as the encoder, and the same pixels.
4. Each line that goes in comes out once, in order, after a fixed delay. None is skipped, and on an undamaged cable none is lost. Only bytes that are dropped or added can upset that.
5. The cable carries the same number of bytes in every line time.
6. Glare and darkness lose precision before tissue does. In every format that's accepted, tissue declares no more error than they would have in its place, or than a group of theirs just before it, even in the band before.
7. Neither end keeps more than a few lines, a few slots and the slots that a full buffer takes, however tall or long the video is. A guarded encoder or decoder may keep 16 bytes more for each slot of its delay.
8. A group is called darkness just when everything that the camera measured in it is at or below the format's dark level, and glare just when it's all at or above the glare level. Both ends agree, however close the levels are.
9. With the default levels, whether I give them or not, the cable's bytes are those from before a format had levels, guarded or not.
10. The levels never change which slots and buffers are accepted, the worst error or the delay.

In a guarded format, which is one that has a band size:

11. A line that I'm given as decoded is the line that was sent, with its frame's number, row, pixels and settings. One flipped bit in a slot is always noticed. Any other accident, such as a gap of under 100 frames or an encoder with another format or other levels, gets through less than once in a billion times. Telling two runs of a camera apart is a limit that README.md gives.
12. Flipped bits in slot `s` lose at most that frame's rows from `s - delay` to the end of the band that has row `s`, or to the last row if `s` is in the pause. Every line still comes out once and on time.
13. Once damage stops, the picture is back by the first band that starts after the next two whole slots, with the usual delay. A new decoder can start at any byte.
14. Rows come out in order, from 0 to the last and round again, whatever arrives. Lines of two frames are never handed over as one frame. If a break drops or adds less than a slot, every line comes out exactly once.
15. The results don't depend on how the bytes are cut into pieces, and searching keeps up with the cable.
16. After a switch at the start of slot `s` between two encoders that are in step, every band that starts at row `s` or later is the second encoder's, with the usual delay, whatever the pictures, the band size and the delay. The rows from `s - delay` up to that band may be wrong or lost.
17. A decoded line's frame number is that of the frame that it was sent in, as its encoder counted: 0 for the first, one more for each after it, and back to 0 when the slots' numbers go back. It doesn't depend on when the decoder joined, or on what was lost. A lost line has no number, and nor has a line of an unguarded format.

## Other rules
- The cable has to carry at least 21 bits for each group of a line, which is one for each pixel and five more. A guarded format needs 16 more bytes in each slot.
- A format's width is from 2 to 65,536 and its height from 1 to 65,536. A slot and the buffer can each have up to 16 MiB, and a guarded slot has its 16 bytes on top of that.
- Either level can be given alone. The dark level defaults to the top of the range's bottom sixteenth, and the glare level to the bottom of its top eighth. Any pair with `0 <= dark < glare <= white` is accepted, and no other, counting a default as if it were given.
- Pixels beyond the levels are coded like any others, and aren't clipped or shifted.
- A band can be taller than the picture, which is then one band.
- Each line takes time in proportion to the buffer's size as well as its width, so a buffer of thousands of slots is slow.
- The camera has to pause between frames, since the cable runs on for `delay()` line times after a frame's last line.
- If the camera stops partway through a frame, up to `delay()` lines stay on the way until more of that frame is coded. There's no call that ends a frame early.
- A line's short last group takes as much of the cable's time as a full one.
- A guarded decoder goes on reporting lost lines at the cable's rate while it's given only noise. It has no clock, so while it's given no bytes it reports nothing.
- Breaks with no whole slot between them count as one, so two short ones side by side can be a longer break.
- After a longer break, the lost lines that fill in come out all at once, when the first whole slot arrives.
- A frame whose bytes arrive again is decoded again, with the same number, since a repeat can't always be told from a camera that starts again.
- A guarded decoder follows a camera that starts again. The rest of a frame that's cut short is reported as lost only if one of its rows has already come out.
