#!/bin/sh
# Callers copy README.md, so its example has to run, and no format there may let damage pass for a
# picture.
set -eu
mkdir -p tmp
folder=$(mktemp -d tmp/readme_XXXXXX)
outside=$(mktemp -d)
trap 'rm -rf "$folder" "$outside"' EXIT

# Prints the page's nth block of code in this language.
block() {
  awk -v start="\`\`\`$1" -v wanted="$2" \
    '/^```/ { inside = ($0 == start && ++count == wanted); next } inside' "$package/README.md"
}

package=$PWD
ln -s "$package" "$outside/thinwire"
(
  cd "$outside"
  eval "$(block sh 1)"
  block stet 1 > src/main.stet
  eval "$(block sh 2)" > ../printed
)
grep '^[0-9]*: [0-9]* ± [0-9]*$' "$outside/printed" > "$outside/rows"
test "$(wc -l < "$outside/rows")" -eq 400
test "$(head -3 "$outside/rows")" = "$(block text 1)"

formats=$(grep -o 'Format\.new([^)]*[0-9][^)]*)' README.md)

cat > "$folder/damage.stet" <<END
import thinwire { Decoder, Encoder, Format }
import ../../scenes { Scene }

fn main() {
$(echo "$formats" | sed 's/.*/  damage_in_each_way(&)/')
}

fn damage_in_each_way(format: Format) {
  var encoder = Encoder.new(format), cable = List<u8>(), sent = List<List<u16>>()
  for row in 0..format.height {
    cable.extend(encoder.encode(Scene.tunnel.line(format, row)))
    line = encoder.last_line() else panic("a line was just coded")
    sent.push(copy line.pixels)
  }

  for bit in 0..8 * format.slot_bytes {
    var damaged = copy cable
    damaged[100 * format.slot_bytes + bit / 8] ^= u8(1) << (bit % 8)
    expect_noticed(format, damaged, sent)
  }

  // In each slot but the last, a bit flips, a byte is dropped, or the cable goes dead.
  for slot in 0..cable.size / format.slot_bytes - 1 {
    at = slot * format.slot_bytes + slot % format.slot_bytes
    (before, after) = (cable[..at], cable[at + 1..])
    expect_noticed(format, concat([before, [cable[at] ^ (u8(1) << (slot % 8))], after]), sent)
    expect_noticed(format, concat([before, after]), sent)
    for dead in [u8(0), 0xff] {
      expect_noticed(format, concat([before, List.filled(cable.size - at, dead)]), sent)
    }
  }
}

fn expect_noticed(format: Format, cable: [u8], sent: [List<u16>]) {
  var decoder = Decoder.new(format), lost = 0
  decoder.decode(cable, received => match received {
    :decoded(line) => if line.pixels != sent[line.row] { panic("a wrong line was decoded") }
    :lost(_) => lost += 1
  })

  if lost == 0 { panic("damage lost no line") }
}
END

stet build "$folder/damage.stet" -o "$folder/damage"
"$folder/damage"
