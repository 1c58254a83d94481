import ./estimate { Estimate }
import ./factory { example_factory }
import ./inquiry { Job }
import ./samples { Ticks, fusing_work, job_for }
import ./tailor

fn ticking(operations: [Operation]) -> Factory {
  Factory { ..example_factory(), ticked: Set.of(operations) }
}

test "a tick counts only in a style that has its operation" {
  factory = ticking(fusing_work + [:sew_label])
  expect work_before(Style {}, factory) == fusing_work + [:sew_label]
  expect work_before(Style { front: :plain, cuffs: :short_sleeve }, factory)
    == [:fuse_collar, :fuse_band, :sew_label]
}

test "ticked work stays on the line while anything that leads up to it does" {
  expect work_before(Style {}, ticking([:run_collar, :turn_collar])) == []
  expect work_before(Style {}, ticking([:run_collar, :turn_collar, :fuse_collar]))
    == [:fuse_collar, :run_collar, :turn_collar]

  // A patch pocket's hem waits for nothing, but a pleated one's waits for its pleat.
  expect work_before(Style {}, ticking([:hem_pocket])) == [:hem_pocket]
  expect work_before(Style { pocket_shape: :pleated }, ticking([:hem_pocket])) == []
}

test "the work before the line is all the ticked work that a tailor could do first" (
  style: Style,
  ticks: Ticks,
) {
  factory = Factory { ..example_factory(), ticked: ticks.operations() }
  expect Set.of(work_before(style, factory)) == tailor.done_first(style, factory.ticked)
}

fn figures(estimate: Estimate?) -> (Int, Int, Int, Int, Int)? {
  it = try estimate
  (it.seconds_a_shirt, it.shirts_a_day, it.filling_minutes, it.days, it.order_cents)
}

test "no figure depends on the time of work that's done before the line" (
  style: Style,
  ticks: Ticks,
) {
  var job = job_for(style)
  job.factory.ticked = ticks.operations()
  expected = figures(job.outcome(style).estimate())
  for operation in work_before(style, job.factory) {
    for machine in [operation.machine, :lockstitch] {
      job.factory.set_seconds(operation, machine, 600)
    }
  }

  expect figures(job.outcome(style).estimate()) == expected
}

test "ticking more work never slows a balanced line" (style: Style, ticks: Ticks, more: Operation) {
  var job = job_for(style)
  job.factory.ticked = ticks.operations()
  earlier = job.outcome(style).estimate() else return
  job.factory.set_ticked(more, true)
  later = job.outcome(style).estimate() else return
  expect later.shirts_a_day >= earlier.shirts_a_day
}

test "a factory that fuses before the line needs no fusing press" {
  var job = Job { ..job_for(Style { pockets: :two }), factory: ticking(fusing_work) }
  job.factory.machines[:fusing] = 0

  // The four take 46 of the shirt's 1,313 seconds. 12,000 ÷ 637 + 27 ÷ 465 days cost $756 each.
  expect figures(job.outcome(job.style).estimate()) == (1267, 637, 27, 19, 1_428_566)
  job.factory.set_ticked(:fuse_cuffs, false)
  expect job.outcome(job.style) is :short_of(_)
}

test "a style has no line just if all of its work is ticked" (style: Style, ticks: Ticks) {
  var job = job_for(style)
  for ticked in [ticks.operations(), Set.of(operations_for(style))] {
    job.factory.ticked = ticked
    is_all_ticked = operations_for(style).all(it => ticked.has(it))
    expect (job.outcome(style) is :no_work) == is_all_ticked
    expect (job.outcome(style) is :ready(_)) == not is_all_ticked
  }
}
