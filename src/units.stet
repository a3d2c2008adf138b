// The whole-number units that a gauge is kept in, and how they're written for the user.

// A distance in tenths of a millimeter.
pub type Tenths = Int

// These are far beyond the largest tank that can be described.
pub type Milliliters = Int where 0 <= it <= 1_000_000_000_000_000

// Returns a distance in millimeters, such as "1,204.5".
pub fn mm_text(distance: Tenths) -> Text {
  require distance >= 0

  "{(distance / 10).with_commas()}.{distance % 10}"
}

// Returns a volume to the nearest tenth of a liter, such as "1,204.5 L".
pub fn liters_text(volume: Milliliters) -> Text {
  tenths = (volume + 50) / 100
  "{(tenths / 10).with_commas()}.{tenths % 10} L"
}
