import ./samples { ample_factory, job_for, march, one_each }
import ./style { Style }

test "the fewest operators are found even though a few more would bring back a slow arrangement" {
  style = Style { pockets: :two }
  var job = Job { ..job_for(style), factory: ample_factory(operators: 42) }
  job.order.due = march(22)

  // This needs 45 operators, and with those it makes 360 a day.
  job.arrangements[style] = one_each(style)
  expect operators_needed(job, march(1)) == 44 and not is_on_time_with(45, job, march(1))

  // From there the arrangement is in use, and it takes 58 to make 656 a day.
  job.factory.operators = 45
  expect operators_needed(job, march(1)) == 58
}

test "the offer goes up to 200 operators, and no further" {
  var job = Job { ..job_for(Style {}), factory: ample_factory() }
  job.order.due = march(4)
  job.order.quantity = 1_000_000
  ample = job.outcome(job.style).estimate() else panic("there's a line")
  job.order.quantity = ample.shirts_after(4)
  expect operators_needed(job, march(1)) is none
  job.factory.operators = 199
  expect operators_needed(job, march(1)) == 200
  job.order.quantity += 1
  expect operators_needed(job, march(1)) is none
}
