// A sealer that has already sealed the slots before this one.
pub fn sealer_at(format: Format, next_number: u32) -> Sealer {
  Sealer { ..Sealer.new(format), next_number }
}
