// Codes a tiny camera's raw color mosaic line by line, and adjusts its error so that a fixed-rate
// cable's buffer can never overflow.

pub module

import ./codec/decoder
import ./codec/encoder
import ./codec/format
import ./codec/line
import ./codec/received
import ./codec/zone

pub const group_size = format.group_size

pub type Format = format.Format
pub type BadFormat = format.BadFormat
pub type Mosaic = format.Mosaic
pub type Color = format.Color

pub type Encoder = encoder.Encoder
pub type BadLine = encoder.BadLine

pub type Decoder = decoder.Decoder
pub type Received = received.Received

pub type Line = line.Line
pub type Group = line.Group
pub type Mode = line.Mode
pub type Zone = zone.Zone

// The ranges of a Format's fields.
pub type Width = format.Width
pub type Height = format.Height
pub type Depth = format.Depth
pub type ByteCount = format.ByteCount
pub type SlotBytes = format.SlotBytes
pub type BandLines = format.BandLines
pub type FixedWidth = format.FixedWidth
