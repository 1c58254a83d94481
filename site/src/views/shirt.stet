// The line drawing of a shirt. Its center front is at x = 0, and a symmetrical part is drawn once,
// on the right, and then mirrored.
import ../rules/operation { Part }
import ../rules/style { Collar, Cuffs, Front, PocketShape, Seams, Style }

const body = "M40 58 120 88Q106 150 114 208C106 290 106 350 114 430C80 434 74 476 0 476C-74 476-80 434-114 430C-106 350-106 290-114 208Q-106 150-120 88L-40 58Z"

// `changed` parts are tinted as new since the quote, and `lit` ones as being pointed at.
pub view Shirt(style: Style, changed: [Part] = [], lit: [Part] = []) {
  <g class="shirt">
    for part in drawing_order {
      <g data-part={part.name} class.changed={changed.has(part)} class.lit={lit.has(part)}>
        <ShirtPart part={part} style={style}/>
      </g>
    }
  </g>
}

// Finishing works on the whole shirt, so the body stands for it.
const drawing_order: [Part] = [
  :finishing, :sleeves, :cuffs, :yoke, :seams, :hem, :front, :first_pocket, :second_pocket, :collar,
]

view ShirtPart(part: Part, style: Style) {
  match part {
    :finishing => <path class="cloth" d={body}/>
    :sleeves => <Pair><Sleeve is_long={style.has(:long_sleeves)}/></Pair>
    :cuffs => <Pair><Cuff cuffs={style.cuffs}/></Pair>
    :yoke => <Pair>
      <path class="cloth" d="M40 58 120 88 117 102 42 76Z"/>
      <path class="stitch" d="M44 73 117 98"/>
    </Pair>
    :seams => <Pair><SeamLines seams={style.seams}/></Pair>
    :hem => <Pair><path class="stitch" d="M113 425C78 429 72 471 0 471"/></Pair>
    :front => <FrontOpening front={style.front} is_open_necked={style.collar == :camp}/>
    :first_pocket => if style.has(:first_pocket) { <Pocket shape={style.pocket_shape} x={62}/> }
    :second_pocket => if style.has(:second_pocket) { <Pocket shape={style.pocket_shape} x={-62}/> }
    :collar => <Neck collar={style.collar}/>
  }
}

view Pair(children: view()) {
  <g>children()</g>
  <g transform="scale(-1 1)">children()</g>
}

view Button(x: Int, y: Int, radius: F64 = 4.0) {
  <circle class="shirt-button" cx={x} cy={y} r={radius}/>
}

view Sleeve(is_long: Bool) {
  if is_long {
    <path
      class="cloth"
      d="M120 88C144 100 156 136 168 180Q204 290 218 370L174 384Q140 310 114 208Q106 150 120 88Z"
    />
    <path class="fold" d="M183 381 172 338M190 379 182 346M118 214Q132 206 140 186"/>
    <g transform="translate(196 377) rotate(-17.6)">
      <path class="cloth" d="M6 0V-54L11.5-61 17-54V0Z"/>
      <path class="stitch" d="M6-47H17"/>
    </g>
  } else {
    <path class="cloth" d="M120 88C144 100 156 130 187 204L128 232 114 208Q106 150 120 88Z"/>
    <path class="fold" d="M118 204Q130 194 136 176"/>
  }
}

view Cuff(cuffs: Cuffs) {
  if cuffs == :short_sleeve {
    <path class="cloth" d="M182 192 187 204 128 232 121 220Z"/>
    <path class="stitch" d="M183 195 123 223"/>
    return
  }

  <g class="cuff" transform="translate(196 377) rotate(-17.6)">
    match cuffs {
      :two_button => {
        <path class="cloth" d="M-23 0H23V44H-23Z"/>
        <path class="cloth" d="M6 0H23V44H14L6 36Z"/>
        <path class="stitch" d="M-23 4H23M-23 40H6"/>
        <Button x={15} y={14} radius={3.2}/>
        <Button x={15} y={29} radius={3.2}/>
      }
      :french => {
        <path class="cloth" d="M-24-3H30L34 48H-24Z"/>
        <path class="cloth" d="M-25-6H24Q30-6 30 0V46H-25Z"/>
        <path class="stitch" d="M-25-2H22Q26-2 26 2V46"/>
        <rect class="cufflink" x="11" y="17" width="9" height="9" rx="1.5"/>
      }
      else => {
        <path class="cloth" d="M-23 0H23V34H-23Z"/>
        <path class="cloth" d="M6 0H23V34H15Q6 34 6 25Z"/>
        <path class="stitch" d="M-23 4H23M-23 30H6"/>
        <Button x={15} y={18} radius={3.2}/>
      }
    }
  </g>
}

// Overlocked and French seams show no stitching from outside.
view SeamLines(seams: Seams) {
  <path class="seam-band" d="M117 90Q103 150 111 208C103 290 103 350 111 428"/>
  if seams is :topstitched | :felled {
    <path class="stitch" d="M116 88Q102 150 110 208C102 290 102 350 110 430"/>
  }
  if seams == :felled {
    <path class="stitch" d="M112 86Q98 150 106 208C98 290 98 350 106 431"/>
  }
}

view FrontOpening(front: Front, is_open_necked: Bool) {
  top = if is_open_necked { 136 } else { 100 }

  match front {
    :plain => {
      <path class="tint" d="M-10 {top}H10V476H-10Z"/>
      <path d="M-10 {top}V476"/>
    }
    :placket => {
      <path class="cloth" d="M-12 {top}H12V476H-12Z"/>
      <path class="stitch" d="M-8 {top}V476M8 {top}V476"/>
    }
    :concealed => {
      <path class="tint" d="M-12 {top}H14V476H-12Z"/>
      <path d="M-12 {top}V476"/>
      <path class="stitch" d="M14 {top}V476M-12 192H-2M-12 304H-2M-12 416H-2"/>
    }
  }
  if front != :concealed {
    for row in 0..5 {
      <Button x={0} y={(if is_open_necked { 172 } else { 152 }) + row * 60}/>
    }
  }
}

view Pocket(shape: PocketShape, x: Int) {
  <g class="pocket" transform="translate({x} 172)">
    <path class="cloth" d="M-28 0H28V56L0 68-28 56Z"/>
    <path class="stitch" d="M-24.5 0V53.5L0 64 24.5 53.5V0"/>
    match shape {
      :patch => <path class="stitch" d="M-28 13H28"/>
      :pleated => <path class="pleat" d="M-28 12H28M-8 12V64.5M8 12V64.5"/>
      :flap => {
        <path class="cloth flap" d="M-30-6H30V14L0 24-30 14Z"/>
        <path class="stitch" d="M-30-2H30M-26.5-2V11.5L0 20 26.5 11.5V-2"/>
        <Button x={0} y={11} radius={3.4}/>
      }
    }
  </g>
}

view Neck(collar: Collar) {
  if collar == :camp {
    <path class="inside" d="M-36 44H36L25 90 0 152-25 90Z"/>
  } else {
    <path class="inside" d="M-36 44H36Q32 86 0 92Q-32 86-36 44Z"/>
  }
  <path class="cloth" d="M-36 36Q0 28 36 36L36 56Q0 46-36 56Z"/>
  <rect class="label" x="-9" y="59" width="18" height="8"/>
  if collar != :camp {
    <path class="cloth" d="M-36 36Q-34 84 0 90Q34 84 36 36L42 58Q36 102 0 107Q-36 102-42 58Z"/>
    <path class="stitch" d="M-39 56Q-34 98 0 103Q34 98 39 56"/>
    <path d="M-4 90Q-12 97-7 106"/>
    <Button x={0} y={98} radius={3.2}/>
  }
  <Pair><CollarLeaf collar={collar}/></Pair>
}

view CollarLeaf(collar: Collar) {
  match collar {
    :band => {}
    :camp => {
      <path class="cloth leaf" d="M25 88 0 152 56 116 42 102Z"/>
      <path class="cloth" d="M36 36Q36 62 25 88L42 102 72 98Q62 72 48 54Z"/>
      <path class="stitch" d="M28 86 43 98 66 95Q58 73 45 57"/>
    }
    :classic => {
      <path class="cloth leaf" d="M36 36Q34 76 3 91L42 126Q56 94 49 60Z"/>
      <path class="stitch" d="M8 90 41 120Q52 92 45 59"/>
    }
    :button_down => {
      <path class="cloth leaf" d="M36 36Q34 76 3 91Q22 104 33 138Q56 98 49 60Z"/>
      <path class="stitch" d="M9 91Q24 102 34 129Q52 96 45 59"/>
      <Button x={34} y={117} radius={2.6}/>
    }
  }
}

// A cut through a seam, in a box of 80 by 50. It shows both layers of cloth and the stitching.
table section(seams: Seams) -> (Str, Str, Str) {
  :overlocked  => ("M2 12H32Q37 12 37 18V40", "M78 12H48Q43 12 43 18V40", "M30 21H50M32 31V40Q40 51 48 40V31Z")
  :topstitched => ("M2 31H58", "M78 17H32Q27 17 27 20.5Q27 24 32 24H58", "M34 10V38M43 21V36M53 21H59Q68 28 59 35H53Z")
  :felled      => ("M2 34H50Q57 34 57 28Q57 22 50 22H31", "M78 16H30Q23 16 23 22Q23 28 30 28H49", "M35 9V41M45 9V41")
  :french      => ("M2 9H32Q38 9 36 15L30 22V39Q30 44 33.5 44Q37 44 37 39V26", "M78 9H48Q42 9 44 15L50 22V39Q50 44 46.5 44Q43 44 43 39V26", "M30 14H50M33 35H47")
}

pub view SeamSection(seams: Seams) {
  (near, far, thread) = section(seams)

  <g class="section" data-seams={seams.name}>
    <path d={near}/>
    <path class="far" d={far}/>
    <path class="thread" d={thread}/>
  </g>
}
