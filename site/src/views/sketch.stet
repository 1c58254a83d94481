// The technical sketch: a shirt, with a note that points at each choice.
import ../rules/choice { Question, differences }
import ../rules/operation { Part, operations_for }
import ../rules/style { Style }
import ./shirt { SeamSection, Shirt }

pub view Sketch(style: Style, quoted: Style, lit: [Part] = []) {
  live answers =
    Question.all.filter(it => it.applies_to(style)).map(it => it.answer_in(style).title())
  live changes = differences(quoted, style)
  live changed_parts =
    operations_for(style).filter(it => not quoted.has(it.detail)).map(it => it.part)

  <svg
    class="sketch"
    viewBox="-320 14 640 476"
    role="img"
    aria-label="Sketch of a shirt: {@answers.join(", ")}"
  >
    <Shirt style={style} changed={@changed_parts} lit={lit}/>
    <Note
      topic="Collar"
      words={style.collar.label}
      at={(-304, 58)}
      to={(-39, 58)}
      is_new={@changes.has(:collar)}
    />
    <Note
      topic="Front"
      words={style.front.label}
      at={(-304, 158)}
      to={(-9, 158)}
      is_new={@changes.has(:front)}
    />
    <Note
      topic="Cuffs"
      words={style.cuffs.label}
      at={if style.has(:long_sleeves) { (-304, 452) } else { (-304, 290) }}
      to={if style.has(:long_sleeves) { (-196, 400) } else { (-160, 210) }}
      is_new={@changes.has(:cuffs)}
    />
    <Note
      topic="Pockets"
      words={pocket_words(style)}
      at={(304, 206)}
      to={(72, 206)}
      is_new={@changes.has(:pockets) or @changes.has(:pocket_shape)}
    />
    <Note
      topic="Seams"
      words={style.seams.label}
      at={(304, 58)}
      to={(113, 124)}
      is_new={@changes.has(:seams)}
    />
    <g transform="translate(226 84)"><SeamSection seams={style.seams}/></g>
  </svg>
}

fn pocket_words(style: Style) -> Text {
  if style.pockets == :zero { return "None" }
  "{style.pockets.label}, {style.pocket_shape.label.lower_ascii()}"
}

// A note stands at the sketch's edge, on a leader that runs level and then bends toward its part.
view Note(topic: Str, words: Str, at: (Int, Int), to: (Int, Int), is_new: Bool) {
  (x, y) = at
  bend = if x < 0 { x + 90 } else { x - 130 }

  <g class="note" class.new={is_new} text-anchor={if x < 0 { "start" } else { "end" }}>
    <path d="M{x} {y}H{bend}L{to.0} {to.1}"/>
    <circle cx={to.0} cy={to.1} r="2.5"/>
    <text class="topic" x={x} y={y - 7}>{topic}</text>
    <text class="words" x={x} y={y + 19}>{words}</text>
  </g>
}
