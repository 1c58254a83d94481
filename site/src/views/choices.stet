// The tiles from which a style is put together.
import ../job
import ../rules/choice { Choice, Question }
import ../rules/style { Style }
import ../rules/wording/formats
import ./shirt { SeamSection, Shirt }

pub view Choices() {
  <p class="hint">
    "Each tile shows the shirts a day that it would gain or lose, comparing the two styles’ "
    "automatic lines."
    if job.order.due is not none { " It’s marked if choosing it would miss the due date." }
  </p>
  for question in Question.all {
    <fieldset class="question" disabled={not question.applies_to(job.style)}>
      <legend>{question.label}</legend>
      <div class="tiles">
        for at, choice in question.choices() key at { <Tile question={question} choice={choice}/> }
      </div>
    </fieldset>
  }
}

view Tile(question: Question, choice: Choice) {
  live is_chosen = question.answer_in(job.style) == choice
  live is_late = not @is_chosen and job.would_be_late(choice.applied_to(job.style))
  live effect_id: HtmlName = "effect-{question.name}-{question.choices().find(choice) else 0}"

  <label class="tile">
    <input
      type="radio"
      name={question.name}
      aria-label={choice.title()}
      aria-describedby={@effect_id}
      checked={@is_chosen}
      on.change={job.choose(choice)}
    />
    <svg viewBox={close_up(choice)} aria-hidden="true">
      if choice is :seams(seams) {
        <SeamSection seams={seams}/>
      } else {
        <Shirt style={choice.applied_to(Style {})}/>
      }
    </svg>
    <span class="name">{choice.label()}</span>
    <span class="notes" id={@effect_id}>
      <span class="effect">
        if @is_chosen { "chosen" } else { <Effect style={choice.applied_to(job.style)}/> }
      </span>
      if @is_late { " " <span class="late">"late"</span> }
    </span>
  </label>
}

// What this style would do to the output of the one that's chosen now.
view Effect(style: Style) {
  live effect = job.effect_of_choosing(style)

  match @effect {
    :gain_or_loss(0) => "no change"
    :gain_or_loss(shirts) => <span class={if shirts > 0 { "gain" } else { "loss" }}>
      "{formats.signed(shirts, it => it.with_commas())} a day"
    </span>
    :whole_output(shirts) => "{shirts.with_commas()} a day"
    :blocked(obstacle) => <span class="loss">{obstacle.brief}</span>
  }
}

// A tile's picture is a close-up of the same drawing that the sketch uses.
table close_up(choice: Choice) -> Str {
  :collar(_)            => "-95 24 190 128"
  :front(_)             => "-28 134 56 96"
  :cuffs(:short_sleeve) => "80 140 140 100"
  :cuffs(_)             => "140 340 126 90"
  :pockets(_)           => "-110 130 220 130"
  :pocket_shape(_)      => "20 158 84 90"
  :seams(_)             => "-6 -4 92 58"
}
