# thinwire
thinwire sends a tiny camera's raw color mosaic down a cable that has a fixed rate. It's made for an endoscope, whose pictures have to go down a very thin cable with almost no delay.

The encoder codes each line as it's measured. It predicts each pixel from nearby pixels of that color, rounds the miss, and puts the result in a small buffer that the cable empties. As the buffer fills, the rounding gets coarser, first in glare and darkness, so the buffer can never overflow. The decoder gives you each line a few line times later, and tells you how far off each pixel can be. Each end keeps only three lines, and room for the buffer and a few more line times of the cable's bytes. FORMAT.md describes every bit.

What the cable carries in one line time is a *slot*. On a real cable, you also cut each frame into *bands* of a few lines. No line is predicted from another band, so the picture can start again after damage. A format with bands is *guarded*: the last 16 bytes of each slot are its *guard*, which numbers and checks it.

## Sending a picture
Make a program beside this folder, which is called thinwire here, and add the package to it.

```sh
stet new viewer tool empty
cd viewer
stet add ../thinwire camera/thinwire
```

Put this in src/main.stet. It sends one frame of a test scene through an encoder and a decoder.

```stet
import camera/thinwire { Decoder, Encoder, Format }
import camera/thinwire/scenes { Scene }

fn main() {
  // The picture is 400 by 400. The cable carries 200 bytes in a line time, which is 4 bits for each
  // 10-bit pixel. The bands guard it, and without them damage can pass for a picture.
  format = Format.new(400, 400, depth: 10, slot_bytes: 200, buffer_bytes: 400, band_lines: 16)
  var encoder = Encoder.new(format), decoder = Decoder.new(format)

  for row in 0..format.height {
    bytes = encoder.encode(Scene.tunnel.line(format, row))
    decoder.decode(bytes, received => match received {
      :decoded(line) => Console.print("{line.row}: {line.pixels[0]} ± {line.groups[0].max_error}")
      :lost(lost_row) => Console.print("{lost_row}: damaged on the way")
    })
  }
}
```

Then build it and run it.

```sh
stet build
tmp/main
```

For each of the 400 rows, it prints the first pixel and the most that it can be off by.

```text
0: 742 ± 0
1: 312 ± 2
2: 756 ± 3
```

### Two warnings
**Without bands, even a dead cable can be decoded as a picture.** A flipped bit can spoil the rest of its frame with no line reported as lost, and after a dropped byte the picture never returns. So on a real cable, keep `band_lines:`.

**Even with bands, it's up to you to notice a frozen picture.** A stuck receiver may repeat old bytes, and they're decoded like live ones, with their old frame numbers. In a live picture, each decoded line is in a later frame than the one before it, or further down the same frame. So keep `var last = (-1, 0)` beside the decoder, and check each line against it:

    if received is :decoded(line) and line.frame is some(frame) {
      if (frame, line.row) <= last { Console.print("the picture may be frozen") }
      last = (frame, line.row)
    }

A frozen picture sets that off at every repeat. A camera that starts again, or whose numbers go back to 0, does so only once. The decoder has no clock, so use yours to notice when no line is being decoded at all.

## The calls
| Call | What it does |
|-|-|
| `Format.new(…)` | Describes the camera and the cable, and both ends need the same one. Pixels have 8 to 12 bits, and `mosaic:` is `:rggb` unless you say otherwise. If it refuses a number, the failure says what would do. |
| `format.worst_error()` | Returns the most that a pixel can be off by, even on pure noise. In the example, it's 64 of 1023. |
| `format.delay()` | Returns how many line times a line is behind when it comes out. In the example, it's 3. |
| `encoder.encode(pixels)` | Codes a line, and returns its slot. For a frame's last line, `delay()` more slots follow to empty the buffer, so the camera has to pause for that long. It fails if the line has the wrong width, or a pixel has too many bits. |
| `encoder.last_line()` | Returns that line as the decoder will get it. |
| `decoder.decode(bytes, receive)` | Takes the cable's bytes in pieces of any size, and calls `receive` with `:decoded(line)` or `:lost(row)` for each line. Without guards, it has to start at a frame's first byte. |
| `decoder.bytes_to_next_line()` | Returns how many more bytes have to arrive before the next line comes out. It can be off just after bytes were dropped or added. |
| `scene.line(format, row)` | Returns one line of a test scene, which is `tunnel`, `chart`, `noise`, `checkers` or `burst`. |

A decoded line has its `row` and its `pixels`. Each 16 pixels are a *group*, and `line.groups` gives each group's `zone`, its `mode` and its declared error, `max_error`. The mode says whether it was predicted, or fell back to a fixed width because that was smaller. With guards, `line.frame` counts the encoder's frames from 0, whenever the decoder joined. Without them, it's none.

## Choosing a format
The figures here are for the tunnel on the example's cable. The errors are means, out of 1023.

### The dark and glare levels
A group's zone is *darkness* if all that the camera measured in it is at or below `format.dark_level`, *glare* if it's all at or above `format.glare_level`, and otherwise *tissue*. By default, darkness is the bottom sixteenth of the range and glare is the top eighth, so the example's levels are 63 and 896.

Put the dark level a little above what your sensor reads in total darkness, noise included, and the glare level a little below where it saturates. These suit a sensor that reads from 64 to 880:

    format = Format.new(400, 400, 10, 200, 400, band_lines: 16, dark_level: 127, glare_level: 800)

You can give either level alone. Any pair from 0 to white is accepted if the dark one is lower, counting a default as if you had given it. Pixels beyond the levels aren't clipped or shifted. If `worst_error()` could carry a dark or glaring pixel across the middle of the range, each group of glare or darkness takes up to one more bit.

### The buffer's size
A small buffer would run out of room before the rounding had got coarser. So it needs at least `32 * (depth - sure_width + 1)` bytes, where `format.sure_width` is how many bits of each pixel the cable can always keep up with. The example's cable keeps up with 3 of 10, so it needs 256 bytes. No format needs more than 384, and every larger size is accepted, up to 16 MiB.

| Buffer, in bytes | Groups that fall back | Error in tissue | In glare | In darkness |
|-:|-:|-:|-:|-:|
| 256 | 0.5% | 1.1 | 1.5 | 2.2 |
| 400 | 0.5% | 1.1 | 1.2 | 2.2 |
| 4000 | 0.4% | 1.0 | 1.4 | 2.1 |

A larger buffer adds delay, and recovers more slowly from noise. The burst's noise ends at row 219. With no bands, rows 230 to 233 then have an error of 0.6 with 400 bytes, and 5.0 with 4,000.

### The bands' size
A band has an even number of lines, from 2 to 65,536. A smaller one loses fewer lines to damage, but has more error. The lines lost here are for one flipped bit, in each slot of a frame in turn.

| Lines in a band | Error in tissue | Mean lines lost | Most lines lost |
|-:|-:|-:|-:|
| 2 | 2.68 | 4.5 | 5 |
| 4 | 1.66 | 5.5 | 7 |
| 8 | 1.27 | 7.4 | 11 |
| 16 | 1.09 | 11.4 | 19 |
| 32 | 1.01 | 19.0 | 35 |
| 64 | 0.97 | 34.3 | 67 |
| 400 | 0.92 | 202.0 | 400 |

A guarded format has the limits, the worst error and the delay of an unguarded one with slots 16 bytes smaller. With no bands, the error in tissue is 0.68 and the delay is 2.

## When a guarded cable is damaged
A line is decoded only if every slot that it depends on has arrived whole and in order. Otherwise it's lost, and isn't repaired or sent again.

| What happens | What you get |
|-|-|
| Bits flip in a frame's slot `s` | Rows from `s - delay` to the end of the band that has row `s` are lost, or to the last row if `s` is in the pause. Every line comes out once and on time. |
| Fewer bytes than a slot are dropped or added | The slots at the break lose their rows in the same way. Every line comes out once, and later ones have the usual delay. |
| There's a longer break | The picture is back with the first band whose slots are whole, and lost rows fill in. Whole frames may go unreported and the rows may go round extra times, but two frames are never handed over as one. |
| The cable slips by one bit | The picture doesn't return, even with guards. **The cable's receiver has to keep bytes aligned.** |
| A decoder joins a running camera, at any byte | The earlier bytes of that frame count as dropped. |
| The camera starts again | The decoder follows it. The rest of a frame that's cut short is reported as lost only if one of its rows has already come out. |
| The encoder's format differs at all | Every line is lost. |

The check is a CRC-64, which damage or noise passes about once in 2^64 tries. The decoder makes at most one try for each byte, so the odds that an accident gets through stay under one in a billion for 18 GB of damaged bytes, or two hours of the example's cable. Apart from a frozen picture, there are three things that guards can't catch.

- **A switch of encoders.** Each new encoder numbers its slots from 0. So if the cable switches to another, or the camera starts again, and it lands in a frame with the same number, one frame can have bands of both. If it lands on the very next slot, `s`, the two are *in step*. Then the rows from `s - delay` up to the first band that starts at row `s` or later may be lost, or **decoded though nobody sent them.**
- **A very long gap.** The numbers of slots and frames go back to 0 after `2^32 / (height + delay)` frames. That's at least 759, and in the example it's four days at 30 frames a second. A gap within one frame of that long, or of a multiple, can join two frames into one. If it's exactly that long, it can also give wrong lines to the end of a band.
- **Forgery.** Anyone can make bytes or pictures that pass a CRC. But no picture can mislead a decoder that starts at a slot's first byte on an undamaged cable.

## The demo and the benchmarks
In this folder, these commands send each scene down the example's cable, but with no bands unless you add `--band 16`. They also draw each decoded frame as a PPM file, beside a map of its declared errors. `--help` lists the options for other formats.

    stet build demo/main.stet -o tmp/demo
    tmp/demo --pictures tmp/pictures

The demo prints this table.

                 lines    buffer     fixed   largest   mean in   mean in   mean in
    scene          out      peak     width     error    tissue     glare  darkness
    tunnel         400     49.9%      0.1%         6       0.7       0.7       1.8
    chart          400     83.4%      0.9%        63       0.4       1.5       1.7
    noise          400     94.5%     72.1%        64      22.4         -         -
    checkers       400     94.5%    100.0%        64      41.3         -         -
    burst          400     94.5%      7.5%        64       3.1       2.4       2.6

bench/main.stet times each end. On one core of a server with AVX2, the tunnel is encoded at about 330 million pixels a second and decoded at about 500 million, or up to 10% less with guards. That camera makes 4.8 million at 30 frames a second. bench/search.stet times a guarded decoder's search for its place, which runs at over 100 MB a second, where that cable carries 2.4.

## What's proved
These hold for every picture and every format, as long as both ends have the same one. Most of the claims are in codec/link.stet and proved.stet.

On a cable that damages nothing, with a decoder that gets it from the encoder's very first byte:
- **The buffer never overflows.**
- **Each decoded pixel is within its group's declared error** of what the camera measured, and no declared error is above `worst_error()`.
- **The decoder gets the same pixels, settings and frame number** as `encoder.last_line()` gave.
- **Each line comes out once and in order, and none is lost,** however the bytes are cut up. It comes out with the last byte of the slot that's `delay()` after its own.
- The encoder takes every line that the camera could measure, and returns exactly one slot for it, plus `delay()` at a frame's end. A line that it refuses changes nothing.
- Each group's zone is that of what the camera measured, however close the levels are, and is the one that its error was chosen for.
- Tissue declares no more error than a group of glare or darkness just before it. Nor does it declare more than they would have in its place, and it declares less unless its error is 0 or `worst_error()`. Over a whole frame, tissue can still have the largest mean error.

Whatever the cable's bytes are:
- Rows are handed over in order, from 0 to the last and round again, as decoded or as lost.
- Coding and decoding can't panic, loop forever or allocate, unless your own `receive` does.
- A guarded slot with one flipped bit, or any one changed byte, fails its check.
- **With guards, a decoded line is one that was sent,** with its frame's number, row, pixels and settings. That assumes that no damaged slot passes its check, and covers one run of one encoder until its numbers go back to 0. It doesn't say how many lines are decoded, or that a line isn't a repeat.

For two kinds of trouble:
- Without guards, damage ends with its frame, as long as no byte is dropped or added. Each line still comes out once and on time.
- If an undamaged guarded cable switches once, between two slots, to an encoder that's in step, every band that starts there or later is the second encoder's. Every line comes out once and on time.

When you make a format:
- `Format.new` accepts just those that meet its rules, which are on this page and in NOTES.md. If a slot or a buffer is too small, or a slot is too large, the failure holds the nearest size that would do.
- `worst_error()` is the error of the widest fixed-width group that the cable can keep up with.
- A format has the levels that you gave, or else the defaults. They never change which slots and buffers are accepted, the worst error or the delay.

## What's only tested
- **The picture comes back after damage,** a decoder can join late, and a repeat is decoded. The whole table of damage is only tested, mostly on generated formats and accidents. So is the rule that the rows before `s - delay` are the first encoder's at a switch. The odds are worked out, and not measured.
- **The bytes are FORMAT.md's.** The two ends are proved to agree on the settings and the guards, but not that those are as it says, or that the encoder chooses as it says. Tests compare the bytes with a slow, separate encoder's, and with fixed checksums for the default levels.
- **Ordinary pictures have little error,** and precision comes back soon after noise. An encoder that always fell back would keep all of the proved rules.
- Each end's memory doesn't depend on the picture's height, and in the example it's under 5 KB. NOTES.md gives the limits for any format.
- Your `receive` gets the lines that the claims describe. They're about `hand_over`, a one-line function that calls it.
- The sizes in a refusal's message, the check for a frozen picture, and the example and the tables on this page are tested too. Scripts in test/ damage each format that's shown here, run the demo at a format's limits, and check that a search keeps up with the cable.
