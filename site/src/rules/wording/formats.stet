// How times, money and lists are written.
import ../pace { Pace }

// Standard minutes are given to two places.
pub fn hundredths(seconds: Int) -> Int { (seconds * 100 + 30) / 60 }

pub fn from_hundredths(count: Int) -> Text {
  "{(count / 100).with_commas()}.{(count % 100).zero_pad(2)}"
}

pub fn minutes(seconds: Int) -> Text { from_hundredths(hundredths(seconds)) }

pub fn seconds_each(pace: Pace) -> Text { "{pace.interval().to_fixed(1)} s" }

pub fn hours(total_minutes: Int) -> Text {
  match (total_minutes / 60, total_minutes % 60) {
    (0, rest) => "{rest} min"
    (whole, 0) => "{whole} h"
    (whole, rest) => "{whole} h {rest} min"
  }
}

pub fn whole_dollars(cents: Int) -> Int { (cents + 50) / 100 }

pub fn from_thousandths(count: Int) -> Text {
  "{(count / 1000).with_commas()}.{(count % 1000).zero_pad(3)}"
}

pub fn dollars(mills: Int) -> Text { "${from_thousandths(mills)}" }

// A small sum is easier to read in cents.
pub fn cents(mills: Int) -> Text {
  if mills < 1000 { "{mills / 10}.{mills % 10}¢" } else { dollars(mills) }
}

pub fn signed(change: Int, show: fn(Int) -> Text) -> Text {
  (if change < 0 { "−" } else { "+" }) + show(change.abs())
}

pub fn listed(items: [Text]) -> Text {
  if items.size < 2 { return items.join("") }
  "{items[..items.size - 1].join(", ")} and {items[items.size - 1]}"
}

expect minutes(1193) == "19.88" and minutes(61) == "1.02"
expect dollars(1_002_005) == "$1,002.005" and cents(91) == "9.1¢" and cents(1000) == "$1.000"
expect listed(["a"]) == "a" and listed(["a", "b", "c"]) == "a, b and c"
