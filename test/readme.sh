#!/bin/sh
# Callers copy README.md, so a format there mustn't let damage pass for a picture.
set -eu
mkdir -p tmp
folder=$(mktemp -d tmp/readme_XXXXXX)
trap 'rm -rf "$folder"' EXIT
format=$(sed -n 's/^ *format = \(Format.new(.*)\)$/\1/p' README.md | head -n 1)

cat > "$folder/damage.stet" <<END
import thinwire { Decoder, Encoder, Format }
import ../../scenes { Scene }

fn main() {
  format = $format
  var encoder = Encoder.new(format), cable = List<u8>(), sent = List<List<u16>>()
  for row in 0..format.height {
    cable.extend(encoder.encode(Scene.tunnel.line(format, row)))
    line = encoder.last_line() else panic("a line was just coded")
    sent.push(copy line.pixels)
  }

  for bit in 0..8 * format.slot_bytes {
    var damaged = copy cable
    damaged[100 * format.slot_bytes + bit / 8] ^= u8(1) << (bit % 8)
    expect_noticed(format, damaged, sent)
  }
}

fn expect_noticed(format: Format, cable: [u8], sent: [List<u16>]) {
  var decoder = Decoder.new(format), lost = 0
  decoder.decode(cable, received => match received {
    :decoded(line) => if line.pixels != sent[line.row] { panic("a wrong line was given as decoded") }
    :lost(_) => lost += 1
  })

  if lost == 0 { panic("damage lost no line") }
}
END

stet build "$folder/damage.stet" -o "$folder/damage"
"$folder/damage"
