// Takes a number that was typed, or says what range it has to be in.
import json { Json }
import widgets/toasts

// A field that's given a ranged type only says "This isn't valid." of a number outside the range.
// So the fields take any number, and it's read here as JSON, which gives the type's own sentence.
pub fn in_range<T: Json + Owned>(label: Str, number: Str) -> T? {
  json.decode<T>(number) catch refusal {
    toasts.show("{label}: {refusal.reason}", kind: :error, duration: 8s)
    return none
  }
}
