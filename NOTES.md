# Notes

## Open questions about the spec
- **Does a decoder have to tell two runs of a camera apart?** Every new encoder numbers its slots from 0, and has no clock or serial number. If the cable switches from one encoder to another of the same format, and lands in a frame with the same number, the two frames can come out as one. If it also lands exactly at the start of the slot that was due, the rest of that band can be wrong without a report. I took that for a limit, like a gap of hundreds of frames, and not for an accident. Closing it needs a number from the caller that's different for each run.
- **May a guarded encoder keep 16 bytes more for each slot of its delay?** The ticket allows "a few more slots than today". It keeps just one more than `delay() + 1`, but `encode` returns a frame's whole pause at once, with a guard in each slot. That's far more than the buffer if the slots are tiny: 2,470 bytes for slots of 19 and a buffer of 384. Less would need a call that returns the pause a slot at a time.

## Rules that must always hold
1. The buffer never overflows, whatever the camera sees, even pure noise.
2. On an undamaged cable, every pixel that I get is within the error that's declared for its group.
3. On an undamaged cable, the decoder works out the same settings as the encoder, and the same pixels.
4. Each line that goes in comes out once, in order, after a fixed delay. None is skipped, and on an undamaged cable none is lost. Only bytes that are dropped or added can upset that.
5. The cable carries the same number of bytes in every line time.
6. Glare and darkness lose precision before tissue does. In every format that's accepted, tissue declares no more error than they would have in its place, or than a group of theirs just before it, even in the band before.
7. Neither end keeps more than a few lines, a few slots and the slots that a full buffer takes, however tall or long the video is.
8. A group is called glare or darkness just when everything that the camera measured in it is that bright or that dark, and both ends agree.

In a guarded format, which is one that has a band size:

9. A line that I'm given as decoded is the line that was sent, with its row, pixels and settings. One flipped bit in a slot is always noticed. Any other accident, such as a gap of under 100 frames or an encoder with another format, gets through less than once in a billion times.
10. Flipped bits in slot `s` lose at most that frame's rows from `s - delay` to the end of the band that has row `s`, or to the last row if `s` is in the pause. Every line still comes out once and on time.
11. Once damage stops, the picture is back by the first band that starts after the next two whole slots, with the usual delay. A new decoder can start at any byte.
12. Rows come out in order, from 0 to the last and round again, whatever arrives. Lines of two frames are never handed over as one frame. If a break drops or adds less than a slot, every line comes out exactly once.
13. The results don't depend on how the bytes are cut into pieces, and searching keeps up with the cable.

## Other rules
- The cable has to carry at least 21 bits for each group of a line, which is one for each pixel and five more. A guarded format needs 16 more bytes in each slot.
- A format's width is from 2 to 65,536 and its height from 1 to 65,536. A slot and the buffer can each have up to 16 MiB, and a guarded slot has its 16 bytes on top of that.
- A band can be taller than the picture, which is then one band.
- Each line takes time in proportion to the buffer's size as well as its width, so a buffer of thousands of slots is slow.
- The camera has to pause between frames, since the cable runs on for `delay()` line times after a frame's last line.
- If the camera stops partway through a frame, up to `delay()` lines stay on the way until more of that frame is coded. There's no call that ends a frame early.
- A line's short last group takes as much of the cable's time as a full one.
- A guarded decoder goes on reporting lost lines at the cable's rate while it's given only noise. It has no clock, so while it's given no bytes it reports nothing.
- Breaks with no whole slot between them count as one, so two short ones side by side can be a longer break.
- After a longer break, the lost lines that fill in come out all at once, when the first whole slot arrives.
- A guarded decoder follows a camera that starts again. It reports the rest of the frame that was cut short as lost.
