// Names, times and measurements. Each one's range is part of its type, so it's checked once, where
// it comes in. The ranges are meant to be far beyond any real plant's.
import time

pub const max_name_size = 24

// Names a part of the plant, a truckload's ticket or its origin.
pub type Name = Text where is_name(it)

pub type Second = Int where 0 <= it <= 253_402_300_799  // Since 1970, and up to the year 9999.

pub type Hundredths = Decimal(2)
pub type Thousandths = Decimal(3)

pub type Tons = Thousandths where 0 <= it <= 10_000        // The weight of a truckload.
pub type Grade = Thousandths where 0 <= it <= 1_000_000    // In grams of gold per ton.
pub type Stock = Thousandths where 0 <= it <= 100_000_000  // The tons in a bin or a tank.
pub type Meters = Hundredths where 0 <= it <= 100_000
pub type Speed = Hundredths where 0 <= it <= 100     // In meters a second.
pub type Rate = Hundredths where 0 <= it <= 100_000  // In tons an hour.

// An amount of ore, in a unit of about 2.8 grams. That's what 0.01 tons an hour moves in a second,
// so weights and flows both convert to it exactly.
pub type Mass = Int where it >= 0

const mass_per_kilogram = 360

pub fn mass_each_second(rate: Rate) -> Mass { rate.units }

pub fn mass_of(tons: Stock) -> Mass { tons.units * mass_per_kilogram }

// Prints a mass in tons, to three decimal places.
pub fn tons_text(mass: i128) -> Text {
  kilograms = nearest_kilograms(mass)
  "{kilograms / 1_000}.{Int(kilograms % 1_000).zero_pad(3)}"
}

fn nearest_kilograms(mass: i128) -> i128 {
  require mass >= 0
  claim -180 < result * 360 - mass <= 180  // A half is rounded up.

  (mass + mass_per_kilogram / 2) / mass_per_kilogram
}

fn is_name(text: Str) -> Bool {
  1 <= text.size <= max_name_size
    and text.bytes.all(c => c is 'a'..='z' | 'A'..='Z' | '0'..='9' | '-' | '_' | '.')
}

// Reads an RFC 3339 time. A fraction of a second is refused, since rounding it down could start a
// belt before it really moved.
pub fn parse_second(text: Str) -> Second? {
  moment = try time.parse(text)
  if moment.micros() % 1_000_000 != 0 { return none }
  Second.of(moment.seconds())
}

expect parse_second("1970-01-01T02:01:00+02:00") == 60
expect parse_second("1970-01-01T00:01:00.000Z") == 60
expect parse_second("1970-01-01T00:01:00.5Z") is none
expect parse_second("1969-12-31T23:59:59Z") is none
