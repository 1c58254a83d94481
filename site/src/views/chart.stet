// The line as a bar for each station, in which the tallest is the one that holds up the rest.
import icons { Icon }
import ../job
import ../rules/balance { needs_to_speed_up }
import ../rules/estimate { Estimate }
import ../rules/line { Line, machines_in, operators_in }
import ../rules/machine { Machine }
import ../rules/operation { Operation, Part }
import ../rules/pace { Pace, bottlenecks, operation_seconds, pace_of }
import ../rules/promise { capacity }
import ../rules/wording/formats
import ../rules/wording/refusals

// The station that's being pointed at is known by an operation, since its number can change.
var pointed: Operation? = none

live pointed_at =
  job.outcome.estimate()?.line.stations.find_where(it => it.operations.first() == @pointed)

// The parts of the shirt that the station being pointed at works on.
pub live lit_parts: List<Part> = if job.outcome is :ready(estimate) and @pointed_at is some(at) {
  estimate.line.stations[at].operations.map(it => it.part)
} else {
  []
}

pub view Chart(estimate: Estimate) {
  live slowest = bottlenecks(estimate.line)
  live quoted_pace = job.quoted_estimate?.pace else estimate.pace
  live top = max(estimate.pace.interval(), @quoted_pace.interval())

  <div class="line-chart">
    <div class="chart">
      <Heading line={estimate.line} slowest={@slowest}/>
      <div class="scroller">
        <div class="bars">
          <div class="levels">
            <Level pace={estimate.pace} top={@top} is_quote={false}/>
            if @quoted_pace.is_slower_than(estimate.pace)
                or estimate.pace.is_slower_than(@quoted_pace) {
              <Level pace={@quoted_pace} top={@top} is_quote={true}/>
            }
          </div>
          for at in 0..estimate.line.stations.size {
            <Bar line={estimate.line} at={at} top={@top} is_slowest={@slowest.has(at)}/>
          }
        </div>
      </div>
      <Key line={estimate.line}/>
    </div>
    <StationDetail estimate={estimate} at={@pointed_at else @slowest[0]} slowest={@slowest}/>
  </div>
}

view Heading(line: Line, slowest: [Size]) {
  spare = line.factory.operators - operators_in(line.stations)

  <header>
    <h2>{bottleneck_sentence(slowest)}</h2>
    <p class="hint staffing">
      "Seconds a shirt at {line.stations.size.with_noun("station", "stations")}, "
      "with {operators_in(line.stations).with_noun("operator", "operators")}."
      if spare > 0 {
        " {spare} more can’t speed it up, but {if spare == 1 { "is" } else { "are" }} still paid."
      }
    </p>
  </header>
}

fn bottleneck_sentence(slowest: [Size]) -> Text {
  numbers = formats.listed(slowest.map(at => "{at + 1}"))
  if slowest.size == 1 {
    "Station {numbers} is the slowest"
  } else {
    "Stations {numbers} are the slowest"
  }
}

view Key(line: Line) {
  <ul class="key">
    <li><span class="slice new swatch"></span>"New since the quote"</li>
    <li>"● Operator"</li>
    for machine in Machine.all if machines_in(line.stations, machine) > 0 {
      <li><b>{machine.code}</b>{machine.label}</li>
    }
  </ul>
}

fn percent_of(seconds: F64, top: F64) -> F64 { (1000.0 * seconds / top).round() / 10.0 }

view Level(pace: Pace, top: F64, is_quote: Bool) {
  <div class="level" class.quote={is_quote} style.height="{percent_of(pace.interval(), top)}%">
    <span>"{if is_quote { "Quote" } else { "Now" }} {formats.seconds_each(pace)}"</span>
  </div>
}

view Bar(line: Line, at: Size, top: F64, is_slowest: Bool) {
  station = line.stations.get(at) else return
  pace = pace_of(line.factory, station)

  <button
    class="plain station"
    class.slowest={is_slowest}
    aria-label="Station {at + 1}, {station.machine.label}, {formats.seconds_each(pace)}"
    on.pointerenter={@pointed = station.operations.first()}
    on.focus={@pointed = station.operations.first()}
    on.click={@pointed = station.operations.first()}
    on.pointerleave={@pointed = none}
    on.blur={@pointed = none}
  >
    <span class="plot">
      <span class="bar" style.height="{percent_of(pace.interval(), top)}%">
        for operation in station.operations {
          <span
            class="slice"
            class.new={not job.quoted.has(operation.detail)}
            style.flex-grow={operation_seconds(line.factory, station, operation)}
          ></span>
        }
      </span>
    </span>
    <span class="place">{at + 1}</span>
    <span class="code">{station.machine.code}</span>
    <Crew size={station.crew}/>
  </button>
}

// A large crew is a number, since its dots would be too many to count.
view Crew(size: u32) {
  <span class="crew">
    if size > 6 {
      "×{size}"
    } else {
      for person in 0..size { <i></i> }
    }
  </span>
}

view StationDetail(estimate: Estimate, at: Size, slowest: [Size]) {
  line = estimate.line
  station = line.stations.get(at) else return
  pace = pace_of(line.factory, station)

  <section class="detail" class.slowest={slowest.has(at)} aria-label="Station in detail">
    <h3>"Station {at + 1} · {station.machine.label}"</h3>
    <ul>
      for operation in station.operations {
        <li>
          <span>
            {operation.label} if not job.quoted.has(operation.detail) { " " <mark>"new"</mark> }
          </span>
          <span>"{operation_seconds(line.factory, station, operation)} s"</span>
        </li>
      }
    </ul>
    <p>
      "{pace.seconds} s ÷ {pace.crew.with_noun("operator", "operators")} = "
      <b>"{formats.seconds_each(pace)} a shirt"</b>
    </p>
    <p>
      "It can make {capacity(line, station, estimate.shift).with_commas()} a day"
      if slowest.has(at) { ", and so the line can make no more." } else { "." }
    </p>
    // Beside any other station the advice is only out of sight, so that Tab can reach it from a
    // bar.
    if not estimate.is_by_hand {
      <div class="remedy" class.tucked={not slowest.has(at)}><Advice estimate={estimate}/></div>
    }
  </section>
}

// Offers the smallest addition that would speed up a balanced line.
view Advice(estimate: Estimate) {
  live needs = needs_to_speed_up(estimate.line)
  live larger = job.factory.supplied_with(@needs)

  factory = @larger else return
  faster = job.outcome_in(factory).estimate() else return

  if faster.shirts_a_day > estimate.shirts_a_day {
    <button class="small advice" on.click={job.supply(@needs)}>
      <Icon name={icons.trending_up}/>
      "Add {refusals.additions(@needs)} for {faster.shirts_a_day.with_commas()} a day"
    </button>
  }
}
