// What the sheet says of the times that aren't the factory's own.
import ../example_times { example_work, work_of }
import ../line { Line }

// Returns none if all of the line's times are the factory's own.
pub fn examples_sentence(line: Line) -> Text? {
  count = example_work(line).size
  if count == 0 { return none }
  are = if count == 1 { "is an example" } else { "are examples" }
  "For this line’s operations, {count} of {work_of(line).size} times {are}, and not the factory’s own."
}

// A comparison rests on the quote's line too, which may have examples that this one's count leaves
// out. Returns none if it has none.
pub fn quoted_examples_sentence(quoted: Line, now: Line) -> Text? {
  counted = example_work(now)
  count = example_work(quoted).count(it => not counted.has(it))
  if count == 0 { return none }
  times = count.with_noun("example time", "example times")
  "That comparison rests on {times} that only the quote’s line uses."
}
