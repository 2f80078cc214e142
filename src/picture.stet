// A picture in 256 levels of gray, whatever format it came from.

// This is PNG's own limit.
pub type Side = Int where 1 <= it < 1 << 31

// The pixels are in reading order, and 0 is black.
pub data Picture { width: Side, height: Side, pixels: List<u8> } where pixels.size == width * height
