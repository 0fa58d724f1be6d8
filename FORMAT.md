# What goes down the cable
Both ends are given the same `Format`, which isn't sent. Every division here rounds down.

## Frames and slots
The cable carries one *slot* of `slot_bytes` in each line time. If the format has a band size, it's *guarded*, and the last 16 bytes of each slot are its *guard*. The rest is the slot's *payload*, of `payload_bytes`. An unguarded slot is all payload. The picture's bits run on from one payload to the next, as if the guards weren't there.

A frame is `height + delay` slots, where `delay` is `buffer_bytes / payload_bytes`, rounded up. Slot `r` is sent as row `r` goes in, and the last `delay` are the *pause*. Each frame starts with an empty buffer, and owes nothing to the one before.

A line is coded in *groups* of 16 pixels. A short last group is filled by repeating the pixel two to the left, and from then on counts as part of the line, except in judging its zone.

Each group's bits go into the buffer, and then the cable takes that group's share of the payload. After `n` of a line's `g` groups it has taken `8 * payload_bytes * n / g` bits. It takes zeros if the buffer runs dry, and after the last line. Bits fill each byte from its lowest, and a number's lowest bit goes first.

## Predictions
A pixel is predicted from decoded pixels of its own color, in its own *band*. A guarded format cuts each frame into bands of `band_lines`, from row 0, and the last may be short. An unguarded frame is one band.
- In a band's first two lines, it's the last pixel of that color before its group, or `2^(depth - 1)` in the first group.
- Below those, it's the median of three. One is two lines up. For a green, the others are one line up and one pixel to each side. For a red or a blue, they're two lines up and two pixels to each side. A neighbor that's off the line is moved two pixels inward.

## Zones
A format has two levels, with `0 <= dark_level < glare_level < 2^depth`. Their defaults are `2^depth / 16 - 1` and `2^depth * 7 / 8`.

A group is in *glare* if all the pixels that the camera measured in it are at or above the glare level, in *darkness* if all are at or below the dark level, and otherwise it's *tissue*.

A group's first bit is 0 for tissue, and 1 for the other two, which have the same settings. How those are told apart depends on the format's worst error `e`, and the middle of its range, `m = 2^(depth - 1)`.
- If `dark_level + e < m` and `m <= glare_level - e`, such a group is glare if its first pixel is decoded as `m` or more, and otherwise darkness. The default levels are always like that, since no error is more than a quarter of the range.
- Otherwise each such group is *marked*. If it's predicted, it ends with one more bit, which is 1 for glare and 0 for darkness. If it's fixed-width, it has no more bits, and its header is 15 for glare and 14 for darkness.

## Settings
A fixed-width group of width `w` has `5 + 16 * w` bits. The *sure width* is the largest `w`, up to the depth, that fits in the smallest share of a payload. Its error is the *worst error*.

The ladder of tolerances is 0, 1, 2, 3, 4, 6, 8, 12, 16, 24 and so on, up to the worst error. With `r` rungs, a buffer of `c` bits, and a sure-width group of `s` bits, the strain is `level * (r + 3) / (c - s + 1)`. Here `level` is what the buffer held just before the previous group went in, or 0 for a frame's first group. The buffer and the strain carry on from one band to the next. Glare and darkness take the rung with that number, counting from 0, and tissue the one three below. Past either end of the ladder, it's the rung at that end.

The *wanted width* is the smallest whose error is within the tolerance. A group is predicted if it then has no more bits in all, counting any mark, than at the wanted width. Otherwise it falls back to the wanted width. The buffer always has room for that, since it has at least `32 * (depth - w + 1)` bytes, where `w` is the sure width.

## Groups
A group starts with its zone's bit, and then a header of four bits. A predicted group's mark, if it has one, comes after what the table gives.

| Header | What follows | Declared error |
|-|-|-|
| 0 | Nothing. It's predicted, and every code is 0. | The tolerance |
| 1 to 13 | It's predicted, and each code is split below its `header - 1` low bits. First come the 16 high parts, each as that many zeros and a one, and then the 16 low parts. | The tolerance |
| 14 | As for 15. It's only for a group that's marked as darkness. | As for 15 |
| 15 | The top `w` bits of each pixel. | `2^(depth - w) / 2` |

A predicted pixel's miss is rounded to the nearest whole number of steps, where a step is `2 * tolerance + 1`. The misses of 0, -1, 1, -2, 2… steps have the codes 0, 1, 2, 3, 4… The split has the fewest low bits `k` for which the codes' sum, divided by `2^k`, is under 32. The decoded pixel is the prediction plus those steps, kept within black and white.

A fixed-width pixel is decoded as its top bits, followed by zeros, plus the declared error.

## Guards
A guard is three numbers, each with its lowest byte first.

| Bytes | Name | What it is |
|-|-|-|
| 4 | Number | 0 for an encoder's first slot, and one more for each after it. It goes back to 0 at `2^32 / n * n`, where `n` is `height + delay`. So `number % n` is the slot's place in its frame, and `number / n` is that frame's number, which each of its lines is given. |
| 4 | State | `32 * waiting + strain`. `waiting` is how many bits the buffer held as the slot's row was about to go in, and `strain` is that of the row's first group. It's 0 in the pause. |
| 8 | Check | The CRC-64 of the format's description, followed by the payload, the number and the state. |

The description isn't sent. It's seven numbers of four bytes, lowest first: `width`, `height`, `depth`, the mosaic, `slot_bytes`, `buffer_bytes` and `band_lines`. The mosaic is 0 for RGGB, 1 for BGGR, 2 for GRBG and 3 for GBRG. Unless both levels are their defaults, two more such numbers follow: `dark_level` and `glare_level`.

The CRC is xz's. Its register starts as all ones, takes each byte from its lowest bit, and is inverted at the end. Its polynomial, with the bits reversed, is `0xc96c5795d7870f42`. The CRC of "123456789" is `0x995dc9bbdf1939fa`.

## Decoding a guarded cable
A slot is *sealed* if its check is right.

**Finding slots.** After a slot, or at the very start, the decoder takes `slot_bytes` more. If they're sealed, it has *found* a slot. Otherwise it has *missed* one, and from then on it tests the last `slot_bytes` after every byte, until they're sealed. Each `slot_bytes` that pass meanwhile are another miss.

**Reading lines.** A *run* starts at a slot that's found, and whose place is the first row of a band. It goes on while each slot is found and has the next number, to the end of the frame. Row `r` is decoded if the slots from its band's first to `r + delay` are in one run. All other rows are lost.

Each band is read from the state in its own first slot, even in the middle of a run, since the slots before it may be another encoder's. Its first bit is `waiting` bits into that slot's payload, and its first group has the state's strain.

No encoder sends a state whose buffer has no room for the groups that its strain allows, a group that's larger than at the wanted width, a header of 14 in a group that isn't marked, or a code for a miss that no pixel could have. Such a state in a band's first slot loses that band, and such a group loses its row and the rest of its band.

**Handing lines over.** Row `r` comes out with the last byte of slot `r + delay`. The decoder keeps the number of the slot that's *due*, which is 0 at first. A miss counts as that slot. When it finds a slot, the first of these applies:
1. It's the one that's due, and its row comes out, if it has one.
2. It's behind that, but not behind the last that was found, and the first row of the next band to start, at this slot or after it, hasn't come out. Then bytes were added, so nothing comes out, and the same slot stays due.
3. It's further on in the same frame. The rows before its own come out as lost, and then its own.
4. Otherwise, if some of a frame's rows are out, the rest come out as lost. So do those before its own, from row 0, and then comes its own.

Until it first finds a slot, the decoder doesn't know which frame it's in. It takes that slot for the last one that it missed at the same place in a frame, or if there's none, for a later one of the first frame.
