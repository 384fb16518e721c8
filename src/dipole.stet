// The antenna that the user describes.

const speed_of_light = 299.792458  // meters per microsecond, which suits megahertz

// These are two rules, which only happen to have the same number. One is a choice of feed, and the
// other is where the solver's approximation gives out. Each divides a dipole's `scale`.
const feed_gap_divisor = 50.0
const thin_radius_divisor = 50.0

// The range is far wider than any antenna needs. It keeps the solver's products from overflowing or
// underflowing.
pub type Positive = F64 where 1e-20 <= it <= 1e20, "has to be positive, from 1e-20 to 1e20"

// Compares two lengths that come from the user's decimals. Those are rounded as they're read, so
// lengths that are equal as typed can differ by a few parts in 1e16, either way.
pub fn is_at_most(meters: F64, bound: F64) -> Bool { meters <= bound * (1 + 1e-15) }

// A straight wire that's driven at its center. Lengths are in meters.
pub data Dipole { length: Positive, radius: Positive, megahertz: Positive }

pub fn Dipole.wavelength(self) -> F64 { speed_of_light / @megahertz }

// The shortest distance over which the current changes much.
fn Dipole.scale(self) -> F64 { min(@length, @wavelength()) }

// The width over which the source's voltage is spread. It mustn't shrink with the segments, or its
// capacitance would grow in every round and the impedance would have no limit to settle on.
pub fn Dipole.feed_gap(self) -> F64 { @scale() / feed_gap_divisor }

pub fn Dipole.segment_length(self, segments: Int) -> F64 { @length / F64(segments) }

// The solver ignores the wire's end caps, and any change of phase across its width.
pub fn Dipole.is_thin(self) -> Bool { is_at_most(@radius, @scale() / thin_radius_divisor) }
