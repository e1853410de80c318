// The parts of the picture that are there in every village.

pub view Countryside() {
  <rect width="1000" height="600" class="sky"/>
  <circle cx="110" cy="62" r="32" class="sun"/>
  <g class="clouds">
    <Cloud x={250} y={48}/>
    <Cloud x={610} y={40}/>
    <Cloud x={-130} y={76}/>
  </g>
  <path d="M0 130Q130 70 300 112T620 96T1000 110V300H0Z" fill="#b4d3a4"/>
  <path d="M0 150Q200 120 420 150T760 128Q900 80 1000 104V600H0Z" fill="#a3cb7e"/>
  <path d="M0 320Q300 280 560 310T1000 300V600H0Z" fill="#93c06d"/>
  <g class="lane">
    <path d="M-20 268Q250 288 500 274T1020 250" stroke-width="22"/>
    <path d="M-20 474Q260 500 520 490T1020 480" stroke-width="36"/>
  </g>
  <path d="M0 540Q220 512 480 538T1000 528V600H0Z" fill="#7fb25c"/>
  <ellipse cx="810" cy="562" rx="104" ry="23" class="pond"/>
  <path d="M752 560h26M838 570h34" class="ripple"/>
  <g transform="translate(812 558)" class="duck">
    <path d="M-16-10q6 4 16 2a7 7 0 1 1 9 0q4 12-10 12t-15-14Z" fill="#fff"/>
    <path d="M11-16l8 2l-8 3Z" fill="#f0a030"/>
  </g>
  <Tree x={42} y={190}/>
  for i, spot in flowers key i { <Flower x={spot.0} y={spot.1}/> }
}

const flowers = [
  (24, 566), (522, 580), (560, 556), (612, 584), (668, 552), (944, 574), (972, 552), (218, 352),
  (406, 338), (596, 344), (782, 350), (262, 176), (444, 182), (634, 172), (818, 166),
]

view Flower(x: Int, y: Int) {
  <g transform="translate({x} {y})">
    <path d="M0 0v10m0 0l-6-6m6 6l6-7" class="stem"/>
    <circle r="4.5" fill={if x % 4 == 0 { "#fff" } else { "#f7b9c9" }}/>
    <circle r="1.8" fill="#eab02e"/>
  </g>
}

view Cloud(x: Int, y: Int) {
  <path
    transform="translate({x} {y})"
    d="M0 16a15 15 0 0 1 12-25a24 24 0 0 1 45-6a18 18 0 0 1 27 12a10 10 0 0 1 2 19Z"
  />
}

pub view Tree(x: Int, y: Int) {
  <g transform="translate({x} {y})" class="tree">
    <ellipse rx="30" ry="6" class="shade"/>
    <path d="M-5 0V-36H5V0Z" fill="#8a6240"/>
    <path
      d="M-22-28a17 17 0 0 1-7-31a21 21 0 0 1 30-20a20 20 0 0 1 28 21a17 17 0 0 1-7 30Z"
      fill={if x % 3 == 0 { "#5f9f58" } else { "#78ad4f" }}
    />
    <path d="M-14-46h0M9-62h0M16-42h0M-8-66h0" class="apples"/>
  </g>
}

pub view PillarBox() {
  <g transform="translate(84 586)" class="pillar-box">
    <ellipse rx="44" ry="8" class="shade"/>
    <rect x="-27" y="-96" width="54" height="88"/>
    <path d="M-33-94q0-22 33-22t33 22Z"/>
    <rect x="-31" y="-14" width="62" height="14" rx="2" fill="#3b3330"/>
    <rect x="-18" y="-83" width="36" height="9" rx="2" fill="#3b3330"/>
    <rect x="-14" y="-62" width="28" height="26" rx="2" fill="#fffaf0"/>
    <path d="M-8-54H8M-8-48H8M-8-42H2" stroke-width="1.2"/>
  </g>
}

// It rains on the mornings when the snails wake up hungrier.
pub view Shower() {
  <g class="shower">
    for drop in 0..60 {
      <path
        d="M{drop * 173 % 1040} {drop * 97 % 600 - 600}l-3 16m-117 584l-3 16"
        transform="translate(120 0)"
      />
    }
  </g>
}

const flag_colors: List<Literal> = ["#d23b2f", "#fffaf0", "#35507a", "#e9b93c"]

// Two strings of flags, which hang across the sky when the week is over.
pub view Bunting() {
  <g class="bunting">
    <path d="M0 4Q250 104 500 4Q750 104 1000 4" fill="none"/>
    for flag in 0..24 {
      along = (F64(flag % 12) + 0.5) / 12.0
      (x, y) = ((F64(flag) + 0.5) * 1000.0 / 24.0, 4.0 + 200.0 * along * (1.0 - along))
      <path
        d="M-15 0H15L0 32Z"
        transform="translate({x} {y}) rotate({22.0 - 44.0 * along})"
        fill={flag_colors[flag % 4]}
      />
    }
  </g>
}
