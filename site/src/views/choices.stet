// The tiles from which a style is put together.
import ../job
import ../rules/choice { Choice, Question }
import ../rules/style { Style }
import ./shirt { SeamSection, Shirt }

pub view Choices() {
  for question in Question.all {
    <fieldset class="question" disabled={not question.applies_to(job.style)}>
      <legend>{question.label}</legend>
      <div class="tiles">
        for at, choice in question.choices() key at { <Tile question={question} choice={choice}/> }
      </div>
    </fieldset>
  }
}

view Tile(question: Question, choice: Choice) {
  <label class="tile">
    <input
      type="radio"
      name={question.name}
      aria-label={choice.title()}
      checked={question.answer_in(job.style) == choice}
      on.change={job.choose(choice)}
    />
    <svg viewBox={close_up(choice)} aria-hidden="true">
      if choice is :seams(seams) {
        <SeamSection seams={seams}/>
      } else {
        <Shirt style={choice.applied_to(Style {})}/>
      }
    </svg>
    <span class="name">{choice.label()}</span>
  </label>
}

// A tile's picture is a close-up of the same drawing that the sketch uses.
table close_up(choice: Choice) -> Str {
  :collar(_) => "-95 24 190 128"
  :front(_) => "-28 134 56 96"
  :cuffs(:short_sleeve) => "80 140 140 100"
  :cuffs(_) => "140 340 126 90"
  :pockets(_) => "-110 130 220 130"
  :pocket_shape(_) => "20 158 84 90"
  :seams(_) => "-6 -4 92 58"
}
