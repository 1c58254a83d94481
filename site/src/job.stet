// The job that's being quoted, which is saved in the browser. Other files change it only through
// the functions here.
import json { Json }
import storage
import ./rules/choice { Choice, differences }
import ./rules/style { Style }

// A first visit opens on the buyer's question: the quote has one pocket, and they'd like two.
data Job { style: Style = Style { pockets: :two }, quoted: Style = Style {} }
Job is Json

live saved = storage.slot("shirt-line", Job {})

pub live style = @saved.value.style
pub live quoted = @saved.value.quoted
pub live changes = differences(@quoted, @style)

pub fn choose(choice: Choice) { @saved.change(job => job.style = choice.applied_to(job.style)) }
