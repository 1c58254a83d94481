// A shirt configurator that shows what each detail does to a sewing line's output.
import icons { Icon }
import site
import widgets/tabs
import widgets/toasts
import widgets/tooltips
import ./job
import ./rules/estimate { Estimate }
import ./views/board { Board }
import ./views/chart { Chart }
import ./views/choices { Choices }
import ./views/factory_form { FactoryForm }
import ./views/order_form { OrderForm }
import ./views/sheet { Sheet }
import ./views/sketch { Sketch }
import ./views/ticker { Ticker }
import ./views/times { Times }
import ./views/verdict { Verdict }

const config = site.Config { base: "./" }

view Page() {
  <div class="app">
    <header class="masthead">
      <Icon name={icons.shirt}/>
      <h1>"Shirt Style and Sewing Line"</h1>
      <p>"Change a detail, and see what it really costs the line."</p>
      <button class="ghost" aria-label="Start over" on.click={job.start_over()}>
        <Icon name={icons.rotate_ccw}/><span class="wide-only">"Start over"</span>
      </button>
      <button
        class="primary wide-only"
        disabled={job.outcome is not :ready(_)}
        on.click={show_sheet()}
      >
        <Icon name={icons.file_text}/>"See the style sheet"
      </button>
    </header>
    if job.is_example_standing_in {
      <p class="alert warning unread" role="alert">
        <Icon name={icons.triangle_alert}/>
        "The saved job couldn’t be read, so this is the example. Check its factory, times and order "
        "before you quote from it."
      </p>
    }
    <Inputs/>
    <main>
      <div class="overview">
        <div class="drawing-board">
          <Sketch style={job.style} quoted={job.quoted} lit={chart.lit_parts}/>
        </div>
        <Verdict/>
      </div>
      <Results estimate={job.outcome.estimate()}/>
    </main>
    <tooltips.Tooltips/>
  </div>

  // This is beside Stet's own notices, so that style.css can keep the two apart.
  <div class="toast-area"><toasts.ToastList/></div>
}

table InputTab | label: Str {
  shirt        | "Shirt"
  factory      | "Factory"
  order        | "Order"
}

view Inputs() {
  var open = InputTab.shirt

  <aside class="inputs">
    <tabs.Tabs
      id="inputs"
      aria-label="What to change"
      items={InputTab.all}
      selected={@open}
      on.select={@open = value}
    >
      view label(tab) { {tab.label} }
    </tabs.Tabs>
    <tabs.Panel id="inputs" class="stack">
      match @open {
        :shirt => <Choices/>
        :factory => <FactoryForm/>
        :order => <OrderForm/>
      }
    </tabs.Panel>
    <Ticker/>
  </aside>
}

table ResultTab | label: Str {
  line          | "Sewing line"
  times         | "Operation times"
  sheet         | "Style sheet"
}

var open_result = ResultTab.line

action show_sheet() {
  restart if running

  @open_result = :sheet
  await next_draw()
  Window.scroll_to("results-area")
}

view Results(estimate: Estimate?) {
  <div class="results" id="results-area">
    <tabs.Tabs
      id="results"
      aria-label="Results"
      items={ResultTab.all}
      selected={@open_result}
      on.select={@open_result = value}
    >
      view label(tab) { {tab.label} }
    </tabs.Tabs>
    <tabs.Panel id="results" class="stack">
      // The table stays as it is when a tick makes or loses the line, and so keeps its focus.
      if @open_result == :times {
        <div class="panel"><Times estimate={estimate}/></div>
      } else if estimate is some(ready) {
        if @open_result == :line {
          <div class="panel"><Chart estimate={ready}/></div>
          <div class="panel"><Board line={ready.line}/></div>
        } else {
          <div class="panel"><Sheet estimate={ready}/></div>
        }
      } else {
        <p class="panel no-figures">
          "This style has no figures to show. Its times, and the ticks for work that’s done before "
          "the line, are still on Operation times."
        </p>
      }
    </tabs.Panel>
  </div>
}
