// Codes a tiny camera's raw color mosaic line by line, and adjusts its error so that a fixed-rate
// cable's buffer can never overflow.

pub module

import ./codec/format

pub type Format = format.Format
pub type BadFormat = format.BadFormat
pub type Mosaic = format.Mosaic
pub type Color = format.Color

// The ranges of a Format's fields.
pub type Width = format.Width
pub type Height = format.Height
pub type Depth = format.Depth
pub type ByteCount = format.ByteCount
pub type FixedWidth = format.FixedWidth
