import ./arrange { split }
import ./samples { job_for }
import ./wording/comparison { explanation, headline }

fn split_by_hand(edit job: Job, style: Style, pick: u8) {
  line = balance(style, job.factory)
  changed = split(line, pick % line.stations.size) catch _ { return }
  job.arrangements[style.as_sewn()] = changed.stations
}

// The headline that a buyer is given, and the sentences under it.
fn answer(job: Job) -> (Text, Text) {
  quoted = job.outcome(job.quoted).estimate() else panic("the factory can make every style")
  now = job.outcome(job.style).estimate() else panic("the factory can make every style")
  (headline(quoted, now), explanation(quoted, now))
}

test "a pocket's cost doesn't depend on an arrangement, and a comparison names each that it uses" (
  style: Style,
  quoted_split: u8?,
  new_split: u8?,
) {
  automatic = Job {
    ..job_for(Style { ..style, pockets: :two }),
    quoted: Style { ..style, pockets: :one },
  }

  var job = copy automatic
  if quoted_split is some(pick) { split_by_hand(edit job, automatic.quoted, pick) }
  if new_split is some(pick) { split_by_hand(edit job, automatic.style, pick) }

  (heading, sentences) = answer(job)
  if heading.starts_with("A second pocket") { expect heading == answer(automatic).0 }
  expect heading.starts_with("A second pocket") == job.arrangements.is_empty()

  said = ["This line was", "The quote’s line was", "Both lines were"].filter(
    lines => sentences.contains("{lines} arranged by hand")
  )
  expect said == match (job.arrangements.has(job.style), job.arrangements.has(job.quoted)) {
    (false, false) => []
    (true, false) => ["This line was"]
    (false, true) => ["The quote’s line was"]
    (true, true) => ["Both lines were"]
  }
}
