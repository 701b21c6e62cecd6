// The values that clients send. Each one's range is part of its type, so it's checked once, where
// it's read.

const max_seconds = 30 * 24 * 60 * 60

// The name of an experiment, a zone or a trip.
pub type Name = Text where is_name(it)

pub type WashoutSeconds = Int where 0 <= it <= max_seconds
pub type TimeoutSeconds = Int where 1 <= it <= max_seconds
pub type PeriodSeconds = Int where 1 <= it <= max_seconds

// In the currency's smallest unit, such as cents.
pub type Fare = Int where 0 <= it <= 1_000_000_000

pub type Count = Int where 0 <= it <= 1_000_000

// What a START expects its plan to have.
pub data PlanSize { zones: Count, borders: Count }

fn is_name(text: Str) -> Bool {
  1 <= text.size <= 64
    and text.bytes.all(c => c is 'a'..='z' | 'A'..='Z' | '0'..='9' | '-' | '_' | '.' | ':')
}
