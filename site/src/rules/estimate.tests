import ./factory { example_factory }
import ./operation { Operation }
import ./pace { bottlenecks, work_seconds }
import ./promise { Share }
import ./samples { ample_factory, estimate_for, estimate_in, plain_order }
import ./shift { Break, example_shift }
import ./style { Pockets }

test "a line with one operator for each operation, worked out by hand" {
  estimate = estimate_for(plain_order, operators: 50)
  line = estimate.line

  // Two operations take 62 seconds. 465 minutes at 80% is 22,320 seconds, or 360 of those.
  expect bottlenecks(line).map(at => line.stations[at].operations[0]) == [:set_vents, :lap_sleeves]
  expect estimate.seconds_a_shirt == 1193 and estimate.shirts_a_day == 360

  // 12,000 ÷ 360 + 25 ÷ 465 is 33.387 days, at $900 a day.
  expect estimate.filling_minutes == 25 and estimate.days == 34
  expect estimate.order_cents == 3_004_839 and estimate.shirt_mills == 2504
}

test "an order that only fits if the line starts full takes another day" {
  days = [340, 341, 360].map(quantity => estimate_for(Order { ..plain_order, quantity }).days)
  expect days == [1, 2, 2]
}

test "a shift that's all breaks promises nothing" {
  var shift = Shift { ..example_shift(), minutes: 240 }
  shift.breaks[0].minutes = 225
  expect outcome_for(Style {}, example_factory(), shift, plain_order) is :no_time
}

// Passes each shirt down the line, to whichever of a station's crew is free first.
fn simulated_seconds(line: Line, quantity: Int) -> Int {
  var free_at = line.stations.map(station => List.filled(Int(station.crew), 0)), finished = 0
  for shirt in 0..quantity {
    var now = 0
    for at, station in line.stations {
      edit operator = free_at[at][shirt % Int(station.crew)]
      now = max(now, operator) + work_seconds(line.factory, station)
      operator = now
    }

    finished = now
  }

  finished
}

test "a simulated line finishes in the days promised" (style: Style, shift: Shift, size: u16) {
  quantity = Quantity(Int(size) % 3000 + 1)
  outcome = outcome_for(style, example_factory(), shift, Order { ..plain_order, quantity })
  estimate = outcome.estimate() else return
  minutes = min(480, shift.minutes - shift.breaks.sum(it => it.minutes))
  expect simulated_seconds(estimate.line, quantity) * 100
    <= estimate.days * minutes * 60 * shift.efficiency
}

test "a second pocket never makes an order quicker or cheaper" (
  style: Style,
  shift: Shift,
  terms: Order,
) {
  two = outcome_for(Style { ..style, pockets: :two }, example_factory(), shift, terms).estimate()
    else return
  one = outcome_for(Style { ..style, pockets: :one }, example_factory(), shift, terms).estimate()
    else panic("there's time for two pockets")
  expect one.days <= two.days and one.order_cents <= two.order_cents
}

test "a slower line doesn't seem to fill sooner, even in a day of one minute" {
  shift = Shift { minutes: 241, breaks: [Break { id: 1, name: "", minutes: 240 }], efficiency: 54 }
  style = Style { collar: :button_down, front: :concealed, cuffs: :short_sleeve }
  days = [Pockets.one, :two].map(pockets => {
    outcome = outcome_for(Style { ..style, pockets }, example_factory(), shift, Order {
      ..plain_order,
      quantity: 1,
    })

    outcome.estimate()?.days else panic("there's time for a shirt")
  })

  expect days[0] <= days[1]
}

test "learning days add to the days and the cost, but the last is charged only for its hours" {
  figures = [50, 200, 12_000].map(quantity => {
    estimate = estimate_for(Order { ..plain_order, quantity, learning: [25, 50] }, operators: 50)
    (estimate.shirts_a_day, estimate.days, estimate.order_cents)
  })

  // At full pace those take 0.19265, 0.60932 and 33.38710 days, at $900 a day. So here they take
  // 0.19265 ÷ 0.25, then 1 + (0.60932 − 0.25) ÷ 0.5, and then 2 + 33.38710 − 0.75.
  expect figures == [(360, 1, 69_355), (360, 2, 154_678), (360, 35, 3_117_339)]
}

test "a learning day of 100% changes nothing, and a slower one never saves time or money" (
  shift: Shift,
  terms: Order,
) {
  plain = estimate_in(shift, Order { ..terms, learning: [] }) else return
  [slowed, full] = [terms.learning, terms.learning.map(_ => Share(100))].map(learning => {
    estimate_in(shift, Order { ..terms, learning }) else panic("there's time")
  }) else panic("there are two")

  expect full.days == plain.days and full.order_cents == plain.order_cents
  expect slowed.days >= plain.days and slowed.order_cents >= plain.order_cents
}

test "the largest order is costed on a line that has just one second of work left" {
  var factory = Factory { ..ample_factory(), ticked: Set.of(Operation.all) }
  factory.set_ticked(:inspect, false)
  factory.set_seconds(:inspect, :hand, 1)
  terms = Order {
    ..plain_order,
    quantity: 1_000_000,
    day_rate: 1000,
    learning: List.filled(10, 10),
  }

  shift = Shift { minutes: 480, breaks: [], efficiency: 100 }
  figures = [34, 200].map(tables => {
    factory.machines[:hand] = tables
    estimate = outcome_for(Style {}, factory, shift, terms).estimate() else panic("there's time")
    (estimate.shirts_a_day, estimate.days, estimate.order_cents)
  })

  // At $200,000 a day, those take 9 + 1,000,000 ÷ 979,200 + 1 ÷ 480 days, and then
  // (1,000,000 ÷ 5,760,000 + 1 ÷ 480) ÷ 0.1.
  expect figures == [(979_200, 11, 200_466_504), (5_760_000, 2, 35_138_889)]
}
