// The operators and machines that the factory can put on the line.
import icons { Icon }
import ../job
import ../rules/factory { Count, Resource, most_of_each }
import ../rules/line { machines_in, operators_in }
import ../rules/machine { Machine }
import ./entry { WholeField }

pub view FactoryForm() {
  live stations = job.outcome.estimate()?.line.stations

  <p class="hint">"What this line can have. The quote is worked out for the same factory."</p>
  <ul class="resources">
    <ResourceRow
      label="Operators"
      resource={:operators}
      used={@stations.map(it => operators_in(it))}
    />
    for machine in Machine.all {
      <ResourceRow
        label={machine.label}
        resource={:machines(machine)}
        used={@stations.map(it => machines_in(it, machine))}
      />
    }
  </ul>
  <p class="hint">
    "Lockstitch can stand in for a feed-off-the-arm machine, a placket machine or a pocket setter, "
    "but takes longer."
  </p>
}

view ResourceRow(label: Str, resource: Resource, used: Int?) {
  live count: Count = job.factory.count_of(resource)

  fn step(by: Int) { job.set_count(resource, Count.of(@count + by) else return) }

  <li>
    <div>
      {label}
      if used is some(in_use) { <small class="used">"{in_use} in use"</small> }
    </div>
    <button
      class="icon small"
      aria-label="{label}: one fewer"
      disabled={@count == 0}
      on.click={step(-1)}
    >
      <Icon name={icons.minus}/>
    </button>
    <WholeField label={label} number={@count} on.enter={job.set_count(resource, value)}/>
    <button
      class="icon small"
      aria-label="{label}: one more"
      disabled={@count == most_of_each}
      on.click={step(1)}
    >
      <Icon name={icons.plus}/>
    </button>
  </li>
}
