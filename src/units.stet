// Names and measurements. Each one's range is part of its type, so it's checked where it's read.

pub type BoardNumber = Int where 0 <= it <= 999_999_999
pub type PieceNumber = Int where 0 <= it <= 999_999_999

pub type Millimeters = Decimal(1)
pub type Width = Millimeters where 1 <= it <= 5_000

pub type Degrees = Decimal(1)
pub type Celsius = Degrees where -10 <= it <= 70

pub type Percent = Decimal(1)
pub type Humidity = Percent where 0 <= it <= 100

// What a meter can show. Below 4 its pins aren't touching the wood, which mustn't pass for dry.
pub type MeterValue = Percent where 4 <= it <= 100

// The weight of the water in wood, as a share of the dry wood's. It can be over 100.
pub type Moisture = Percent where 0 <= it <= 500

// The name of a species, a room or a destination.
pub type Name = Text where is_name(it), "must be 1 to 40 of a-z, 0-9 and -"

fn is_name(text: Str) -> Bool {
  1 <= text.size <= 40 and text.bytes.all(c => c is 'a'..='z' | '0'..='9' | '-')
}
