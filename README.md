# thinwire
Codes a tiny camera's raw color mosaic line by line, and adjusts its error so that a fixed-rate cable's buffer can never overflow. It's made for an endoscope, whose pictures have to go down a very thin cable with almost no delay.

Each pixel is predicted from nearby pixels of its color, and the rounded miss is sent. As the buffer fills, the rounding gets coarser, first in glare and darkness. A group of 16 pixels is in *glare* if all that the camera measured in it is at or above the format's *glare level*, in *darkness* if it's all at or below the *dark level*, and otherwise it's *tissue*. A group that's badly predicted falls back to a fixed width, and at its narrowest the cable can always keep up with that. Each end keeps three lines, and room for the buffer and a few more line times of the cable's bytes. A *guarded* format also notices damage on the cable, and recovers from it. FORMAT.md describes every bit.

## Using it
Add the package with `stet add DIR camera/thinwire`, where DIR is this folder.

```stet
import camera/thinwire { Decoder, Encoder, Format }
import camera/thinwire/scenes { Scene }

fn main() {
  // The picture is 400 by 400. The cable carries 200 bytes in a line time, which is 4 bits for each
  // 10-bit pixel. The bands guard it, and without them damage can pass for a picture.
  format = Format.new(400, 400, depth: 10, slot_bytes: 200, buffer_bytes: 400, band_lines: 16)
  var encoder = Encoder.new(format), decoder = Decoder.new(format)

  for row in 0..format.height {
    bytes = encoder.encode(Scene.tunnel.line(format, row))
    decoder.decode(bytes, received => match received {
      :decoded(line) => Console.print("{line.row}: {line.pixels[0]} ± {line.groups[0].max_error}")
      :lost(lost_row) => Console.print("{lost_row}: damaged on the way")
    })
  }
}
```

| Call | What it does |
|-|-|
| `Format.new(…)` | Describes the camera and the cable. Pixels have 8 to 12 bits, and `mosaic:` is `:rggb` unless you say otherwise. `band_lines:` makes it guarded, and `dark_level:` and `glare_level:` say where the zones are. If the cable or the buffer is too small or too large, or a level isn't allowed, the failure says what would do. |
| `format.dark_level`, `format.glare_level` | The two levels, given or not. Above, they're 63 and 896. |
| `format.worst_error()` | The most that a pixel can be off by, even on pure noise. Above, it's 64 of 1023. |
| `format.delay()` | How many line times a line is behind when it comes out. Above, it's 3. |
| `encoder.encode(pixels)` | Returns one *slot*, which is `slot_bytes` for the cable. For a frame's last line, `delay()` more slots follow, which empty the buffer in the pause between frames. It fails if the line has the wrong width, or a pixel has too many bits. |
| `encoder.last_line()` | The pixels, settings and frame number that the decoder will get for that line. |
| `decoder.decode(bytes, receive)` | Takes the cable's bytes in pieces of any size, from the start of a frame, or if it's guarded, from any byte. Calls `receive` once for each line, with its pixels and each group's zone, mode and declared error, or with its row if it's lost. |
| `line.frame` | The number of the frame that a decoded line was sent in. It's none if the format isn't guarded. |
| `scene.line(format, row)` | One line of a test scene: `tunnel`, `chart`, `noise`, `checkers` or `burst`. |

**Without bands, even a dead cable can be decoded as a picture.** A flipped bit can spoil the rest of its frame with no line reported as lost, and after a dropped byte the picture never returns. So on a real cable, keep `band_lines:`. Even then, it's up to you to [notice a frozen picture](#noticing-a-frozen-picture).

### The dark and glare levels
    format = Format.new(400, 400, 10, 200, 400, band_lines: 16, dark_level: 127, glare_level: 800)

Put the dark level a little above what your sensor reads in total darkness, noise included, and the glare level a little below where it saturates. Those above suit a sensor that reads from 64 to 880.

By default, darkness is the bottom sixteenth of the range and glare is the top eighth. You can give either level alone, and any pair from 0 to white is accepted if the dark one is lower. Pixels beyond them are coded like any others. If `worst_error()` could carry a dark pixel into the top half of the range, or a glaring one into the bottom half, each group of glare or darkness takes up to one more bit.

### The buffer's size
A small buffer would run out of room before the rounding had got coarser, and tissue would then lose as much as any other zone. So `Format.new` refuses a buffer of fewer than **`32 * (depth - sure_width + 1)` bytes**, where `format.sure_width` is how many bits of each pixel the cable can always keep up with. The cable above keeps up with 3 of 10, so it needs 256 bytes. No format needs more than 384, and every larger size is accepted, up to 16 MiB.

This is the tunnel on the cable above, with its bands of 16. The errors are means, out of 1023.

| Buffer, in bytes | Groups that fall back | Error in tissue | In glare | In darkness |
|-:|-:|-:|-:|-:|
| 256 | 0.5% | 1.1 | 1.5 | 2.2 |
| 400 | 0.5% | 1.1 | 1.2 | 2.2 |
| 4000 | 0.4% | 1.0 | 1.4 | 2.1 |

## Guarding the cable
A guarded format cuts each frame into *bands* of `band_lines` lines, an even number from 2 to 65,536, and no line is predicted from another band. The last 16 bytes of each slot are its *guard*, which has the slot's number, the controller's state and a check. So a guarded format has the limits, the worst error and the delay of an unguarded one with slots 16 bytes smaller. Without its bands, the format above would have the same worst error, and a delay of 2.

A line is decoded only if every slot that it depends on has arrived whole and in order. Otherwise it's handed over as `:lost(row)`, and isn't repaired or sent again.

| What happens | What you get |
|-|-|
| Bits flip in a frame's slot `s` | Rows from `s - delay` to the end of the band that has row `s` are lost, or to the last row if `s` is in the pause. Every line comes out once and on time. |
| Less than a slot is dropped or added | The same, for the slots at the break. Every line comes out once, and later ones have the usual delay. |
| A longer break | The picture is back with the first band whose slots are whole. Rows still come out in order, with lost ones filling in. Whole frames may go unreported and the rows may go round extra times, but two frames are never handed over as one. |
| The camera starts again | The decoder follows it. The rest of a frame that's cut short is reported as lost only if one of its rows has already come out. So a frame with no more than `delay` rows sent isn't reported at all. |
| The cable switches at slot `s` to an encoder that's in step, so the slots' numbers run on | Every band that starts at row `s` or later is the second encoder's. Every line comes out once and on time, but **the rows from `s - delay` up to that band may be wrong,** or lost. |
| A decoder joins a running camera | The earlier bytes of that frame count as dropped. |
| A frame's bytes arrive again | Its lines are decoded again, with the same frame number. |
| The encoder's format differs at all, even by a level | Every line is lost. |

### Noticing a frozen picture
A stuck receiver may repeat bytes that it has already given you. That can't always be told from a camera that starts again, so **old lines are decoded like live ones,** and it's up to you to look at `line.frame`. That's 0 for an encoder's first frame and one more for each after it, whenever the decoder joined and whatever was lost. It goes back to 0 when the slots' numbers do.

In a live picture, each decoded line is in a later frame than the one before it, or further down the same frame. So keep `var last = (-1, 0)` beside the decoder, and check each line against it:

    if received is :decoded(line) and line.frame is some(frame) {
      if (frame, line.row) <= last { Console.print("the picture may be frozen") }
      last = (frame, line.row)
    }

A frozen picture goes back like that at every repeat. A camera that starts again, or whose numbers go back to 0, does it once, and then its numbers keep rising. The decoder has no clock, so use yours to notice when no line is being decoded at all.

### Choosing a band size
This is the tunnel on that cable. The error is a mean, out of 1023, and is 0.68 with no bands. The lines lost are for one flipped bit, in each slot of a frame in turn.

| Lines in a band | Error in tissue | Mean lines lost | Most lines lost |
|-:|-:|-:|-:|
| 2 | 2.68 | 4.5 | 5 |
| 4 | 1.66 | 5.5 | 7 |
| 8 | 1.27 | 7.4 | 11 |
| 16 | 1.09 | 11.4 | 19 |
| 32 | 1.01 | 19.0 | 35 |
| 64 | 0.97 | 34.3 | 67 |
| 400 | 0.92 | 202.0 | 400 |

### The odds and the limits
The check is a CRC-64 of the format and the slot. One flipped bit in a slot is always noticed. Other damage, noise, or a slot in another format passes about once in 2^64 tries, or 18 billion billion. The decoder makes at most one try for each byte, so the odds that an accident gets through stay under one in a billion for up to 18 GB of damaged bytes, which is two hours of this cable.

- **Very long gaps.** A gap is noticed by the slots' numbers, which come round again after `2^32 / (height + delay)` frames. That's at least 759 frames, and on this cable it's four days at 30 frames a second. A gap within one frame of that long, or of a multiple, can join two frames into one. If it's exactly that long, it can also give wrong lines to the end of a band.
- **Another encoder.** Each new encoder numbers its slots from 0. If the cable switches to another of the same format, or the camera starts again, and it lands in a frame with the same number, the two runs can't be told apart, and one frame can have bands of both. If it lands on the very next slot, `s`, the rows from `s - delay` up to the first band that starts at row `s` or later may be given as decoded, though nobody sent them.
- **Forgery.** Anyone can work out a CRC, so it's no defense against bytes or pictures that are made to pass it. No picture can mislead a decoder that starts at a slot's first byte on an undamaged cable.

## The demo
    stet build demo/main.stet -o tmp/demo
    tmp/demo --pictures tmp/pictures

It sends each scene down the cable above, but with no bands unless you add `--band 16`. `--help` lists the options for other cables, and for other levels, such as `--dark 127 --glare 800`. It also draws each decoded frame as a PPM file, beside a map of its declared errors.

                 lines    buffer     fixed   largest   mean in   mean in   mean in
    scene          out      peak     width     error    tissue     glare  darkness
    tunnel         400     49.9%      0.1%         6       0.7       0.7       1.8
    chart          400     83.4%      0.9%        63       0.4       1.5       1.7
    noise          400     94.5%     72.1%        64      22.4         -         -
    checkers       400     94.5%    100.0%        64      41.3         -         -
    burst          400     94.5%      7.5%        64       3.1       2.4       2.6

bench/main.stet times that cable, with and without bands. On one core of a server with AVX2, the tunnel without them is encoded at about 330 million pixels a second and decoded at about 500 million. That camera makes 4.8 million at 30 frames a second. Guards cost up to about 10% of the tunnel's speed. bench/search.stet times a guarded decoder's search for its place, which runs at over 100 MB a second whatever the slot's size. That cable carries 2.4.

## What's proved
These hold for every picture and every format, guarded or not, unless they say otherwise. They assume that both ends have the same format. Most of the claims are in codec/link.stet and proved.stet.

On a cable that damages nothing, with a decoder that gets it from the encoder's very first byte:
- **Each pixel that the decoder gives you is within its group's declared error** of what the camera measured, and no declared error is above `worst_error()`.
- **A group is called darkness just when all that the camera measured in it is at or below the dark level, and glare just when it's all at or above the glare level,** however close those are. The zone that you're told is the one that its error was chosen for.
- **The decoder gets the same pixels and settings as `encoder.last_line()` gave.** With guards, both give each line its frame's number, and without them, neither gives one.
- **Each line comes out once and in order, and none is lost,** however the bytes are cut up. It comes out with the last byte of the slot that's `delay()` after its own.
- **The encoder takes every line that the camera could measure,** and returns exactly one slot for it, plus `delay()` at a frame's end. A line that it refuses changes nothing.
- **The buffer never overflows.** Each group fits in the room that's left, and that room is counted from the bits that were really written and those that the cable has taken.
- **Tissue declares no more error than glare or darkness would have in its place,** and strictly less unless its error is 0 or `worst_error()`.
- **Tissue also declares no more error than a group of glare or darkness just before it.** Both of these rules compare single groups. Over a whole frame, tissue can still have the largest mean error.

On a guarded cable that switches once, between two slots, from one encoder to another that's in step, and otherwise damages nothing:
- **Every band that starts at the switch or later is decoded as the second encoder's `last_line()` gave it.** Every line comes out once and on time.

Whatever the cable's bytes are:
- **Rows are handed over in order,** from 0 to the last and round again, as decoded or as lost.
- **With guards, a line that you're given as decoded is one that was sent,** with the row, pixels and settings that `encoder.last_line()` gave, **and the number of the frame that it was sent in.** That assumes that no damaged slot passes its check, which is what the odds above are about. It covers one run of one encoder, until its slots' numbers come round again. So it doesn't cover a camera that starts again or is switched for another. Nor does it say how many lines are decoded, or that a line isn't a repeat.
- **A slot with one flipped bit, or any one changed byte, fails its check.**
- **Without guards, damage ends with its frame, as long as no byte is dropped or added.** Each line then still comes out once and on time, but a damaged one may be handed over as decoded.
- **Coding or decoding can't panic, loop forever or allocate,** unless your own `receive` does. So neither end grows after it's made.

When you make a format:
- **`Format.new` accepts just the formats that meet its rules.** The sizes have to be within its limits, the cable has to keep up with the narrowest fixed-width groups, and the buffer has to meet the rule above. The levels have to be from 0 to white, with the dark one lower. A guarded format needs a valid band size, and its slots are judged without their 16 bytes.
- **If the slot or the buffer is too small, the failure gives the least size that would do.** If the slot is too large, it gives the largest. Putting those sizes into the message is only tested.
- **`worst_error()` is the error of the widest fixed-width group that the cable can keep up with.**
- **A format has the levels that you gave, or else the defaults.** They never change which slots and buffers are accepted, the worst error or the delay.

### Where the proofs stop
- Both ends are proved against one description of what the bytes mean, in codec/cable.stet and codec/reading.stet. It spells out the slots, the bits, the predictions and the zones, but takes each group's settings from the real controller. So the two ends are proved to have the same settings, but not that those are FORMAT.md's.
- codec/sent.stet and codec/run.stet add the guards to that description. They read a guard with the real code, so the two ends are proved to agree on it, but not that its layout is FORMAT.md's.
- A claim can't name the calls of your `receive`. These name those of `hand_over`, a one-line function that calls it, and tests check what `receive` really gets.
- A decoder may start later than the encoder, but it isn't proved that it then gets the picture, with guards or without. Without guards it has to start at a frame's first byte, and nothing checks that at run time, or that the formats are the same.

## What's only tested
- That the tolerance climbs as FORMAT.md says, and that the encoder chooses as it says: when a group falls back, how its codes are split, how a short group is filled, and what's in a guard. The bytes are compared with those of a slow encoder that has a real queue of bits for its buffer.
- That the default levels, given or not, send the bytes from before a format had levels. That's checked on three frames of each scene, with and without bands. It's proved only that they add no bit to a group.
- **That the picture comes back after damage,** and the rest of the table of what happens to a guarded cable: which lines are lost, that the others come out once and on time, that two frames aren't handed over as one, that a decoder can join, what a restart reports, that a repeat is decoded, that the rows before `s - delay` are the first encoder's after a switch, that another format gives no line, even if only a level differs, and that none of this depends on how the bytes are cut up. These run on generated formats with generated damage. The odds are worked out, and not measured.
- That the check for a frozen picture warns at each repeat and once for a restart, and not after a gap or noise.
- That ordinary pictures have little error, and that precision comes back soon after a burst of noise. An encoder that always fell back would keep all of the proved rules.
- That each end's memory doesn't depend on the picture's height. Making one asks the heap for at most `7 * width + buffer_bytes + 2 * slot_bytes + 256` bytes. With guards, the decoder may ask for two slots more, and 4 bytes for each slot of its delay. The encoder may ask for `7 * width + (delay + 2) * slot_bytes + 256`, since it returns the whole pause at once, with a guard in each slot. For the format above, each is under 5 KB.
- That the first example runs, and that each format on this page notices flipped bits, dropped bytes and a dead cable. test/readme.sh checks those.
- The tables of buffer and band sizes above, the scenes and the demo. test/built.sh runs an optimized build of the demo, on the cable above and at a format's limits, and test/search.sh checks that one searches faster than that cable runs.
