// How the page says that it won't take an entry or a move.
import widgets/toasts

pub fn refuse(sentence: Str) { toasts.show(sentence, kind: :error, duration: 8s) }

// Such as "Operators: Enter a whole number from 0 to 200."
pub fn refuse_entry(field: Str, reason: Str) { refuse("{field}: {reason}") }
