// A shirt configurator that shows what each detail does to a sewing line's output.
import icons { Icon }
import site
import widgets/tabs
import widgets/toasts
import widgets/tooltips
import ./job
import ./views/board { Board }
import ./views/chart { Chart }
import ./views/choices { Choices }
import ./views/factory_form { FactoryForm }
import ./views/order_form { OrderForm }
import ./views/sketch { Sketch }
import ./views/verdict { Verdict }

const config = site.Config { base: "./" }

view Page() {
  <div class="app">
    <header class="masthead">
      <Icon name={icons.shirt}/>
      <h1>"Shirt Style and Sewing Line"</h1>
      <p>"Change a detail, and see what it really costs the line."</p>
    </header>
    <Inputs/>
    <main>
      <div class="overview">
        <div class="drawing-board">
          <Sketch style={job.style} quoted={job.quoted} lit={chart.lit_parts}/>
        </div>
        <Verdict/>
      </div>
      if job.outcome is :ready(estimate) {
        <div class="panel"><Chart estimate={estimate}/></div>
        <div class="panel"><Board line={estimate.line}/></div>
      }
    </main>
    <toasts.ToastList/>
    <tooltips.Tooltips/>
  </div>
}

table InputTab | label: Str {
  shirt        | "Shirt"
  factory      | "Factory"
  order        | "Order"
}

view Inputs() {
  var open = InputTab.shirt

  <aside class="inputs">
    <tabs.Tabs
      id="inputs"
      aria-label="What to change"
      items={InputTab.all}
      selected={@open}
      on.select={@open = value}
    >
      view label(tab) { {tab.label} }
    </tabs.Tabs>
    <tabs.Panel id="inputs" class="stack">
      match @open {
        :shirt => <Choices/>
        :factory => <FactoryForm/>
        :order => <OrderForm/>
      }
    </tabs.Panel>
  </aside>
}
