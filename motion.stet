// Speeds and distances, as exact numbers.
//
// Distances are counted in ticks. A tick is chosen for each field rate so that every speed covers a
// whole number of them in one field, which leaves nothing to round and so nothing to drift.

// A number of pixels, to a thousandth.
pub type Thousandths = Decimal(3)
pub type Pace = Thousandths where 0 <= it <= 1_000_000

// How many pixels text moves in a second, or from one field to the next.
pub type Speed = per_second(Pace) | per_field(Pace)

pub type RateTerm = Int where 1 <= it < 1 << 32

// A screen shows `fields` fields in `seconds` seconds, such as 60,000 in 1,001.
pub data FieldRate { fields: RateTerm, seconds: RateTerm = 1 }

pub type Ticks = i128

// This has room for any strip, and for the longest skip at the highest speed. A few of them add up
// without overflow.
pub type Length = Ticks where 0 <= it <= 1 << 100

internal fn FieldRate.ticks_per_pixel(self) -> Ticks { i128(@fields) * 1000 }

internal fn FieldRate.ticks(self, pixels: Size) -> Length { @ticks_per_pixel() * pixels }

// Returns how far text moves from one field to the next.
internal fn FieldRate.ticks_per_field(self, speed: Speed) -> Ticks {
  // In pixels, the result is the speed times the length of a field, with no remainder.
  claim match speed {
    :per_second(pace) => result * @fields * 1000 == pace.units * @seconds * @ticks_per_pixel()
    :per_field(pace) => result * 1000 == pace.units * @ticks_per_pixel()
  }

  match speed {
    :per_second(pace) => i128(pace.units) * @seconds
    :per_field(pace) => i128(pace.units) * @fields
  }
}

// No trip is this many pixels long, since a strip has to fit in a List.
internal const farthest = 1 << 49

// The deadline of a message that has none. No screen gets as far as this field.
internal const no_deadline: Int = Int.max_value()

// An exact distance of `pixels` and `numerator / denominator` more, in its lowest terms.
pub data Distance { pixels: Int, numerator: Int, denominator: Int }

// It's exactly `parts / per_pixel` pixels.
internal spec fn Distance.equals(self, parts: Int, per_pixel: Int) -> Bool {
  0 <= @numerator < @denominator
    and (@pixels * @denominator + @numerator) * per_pixel == parts * @denominator
}

internal fn FieldRate.distance(self, ticks: Ticks) -> Distance {
  require 0 <= ticks <= @ticks(farthest)

  claim result.equals(ticks, @ticks_per_pixel())

  unit = Int(@ticks_per_pixel())
  rest = Int(ticks % unit)
  common = rest.gcd(unit)
  Distance { pixels: Int(ticks / unit), numerator: rest / common, denominator: unit / common }
}

// Returns a distance in 256ths of a pixel, rounded down. That's only for drawing: it's worked out
// afresh for each field, and never added up.
internal fn FieldRate.subpixels(self, ticks: Ticks) -> Int {
  require 0 <= ticks <= @ticks(farthest)

  claim result * @ticks_per_pixel() <= ticks * 256 < (result + 1) * @ticks_per_pixel()

  Int(ticks * 256 / @ticks_per_pixel())
}
