// A house and its sign. Each is drawn round the middle of its front step.
import ./names { Name }
import ./residents { Resident }

pub view Cottage(resident: Resident) {
  <g class="cottage">
    <ellipse rx="76" ry="9" class="shadow"/>
    match resident.style {
      :thatched => {
        <Chimney x={26} y={-108}/>
        <rect x="-56" y="-60" width="112" height="60" fill={resident.wall}/>
        <path
          d="M-68-46Q-64-92-38-96H38Q64-92 68-46Q45-42 22-47Q0-66-22-47Q-45-42-68-46Z"
          fill={resident.roof}
        />
        <path d="M-50-85q8 9 17 2q8 8 16 0q9 8 17 0q8 8 17 0q8 8 16 0q9 7 17-2" class="detail"/>
        <Pane x={-35} y={-24}/>
        <Pane x={35} y={-24}/>
      }
      :gabled => {
        <Chimney x={-36} y={-102}/>
        <path d="M-52 0V-54L0-98L52-54V0Z" fill={resident.wall}/>
        <path d="M-66-50L0-110L66-50L57-41L0-92L-57-41Z" fill={resident.roof}/>
        <circle cy="-62" r="9" class="glass"/>
        <Pane x={-32} y={-24}/>
        <Pane x={32} y={-24}/>
      }
      :tall => {
        <Chimney x={18} y={-118}/>
        <rect x="-45" y="-78" width="90" height="78" fill={resident.wall}/>
        <path d="M-54-76L-34-106H34L54-76Z" fill={resident.roof}/>
        <path d="M-46-86H46M-39-96H39" class="detail"/>
        <Pane x={-22} y={-58}/>
        <Pane x={22} y={-58}/>
        <Pane x={-29} y={-23}/>
        <Pane x={29} y={-23}/>
      }
      :long => {
        <Chimney x={-44} y={-98}/>
        <rect x="-64" y="-50" width="128" height="50" fill={resident.wall}/>
        <path d="M-72-46L-56-84H56L72-46Z" fill={resident.roof}/>
        <path d="M-66-58H66M-60-71H60" class="detail"/>
        <path d="M8-54V-76L25-90L42-76V-54Z" fill={resident.wall}/>
        <circle cx="25" cy="-69" r="7" class="glass"/>
        <Pane x={-40} y={-23}/>
        <Pane x={40} y={-23}/>
      }
    }
    <path d="M-12 0V-27a12 12 0 0 1 24 0V0Z" fill={resident.door}/>
    <circle cx="6" cy="-16" r="1.8" class="knob"/>
  </g>
}

view Chimney(x: Int, y: Int) {
  <g transform="translate({x} {y})">
    <circle cx="7" cy="-4" r="6" class="smoke"/>
    <circle cx="7" cy="-4" r="6" class="smoke later"/>
    <rect width="14" height="36" fill="#b5705a"/>
    <rect x="-2" y="-2" width="18" height="6" fill="#8f5443"/>
  </g>
}

view Pane(x: Int, y: Int) {
  <g transform="translate({x} {y})">
    <rect x="-9" y="-10" width="18" height="20" rx="2" class="glass"/>
    <path d="M0-10V10M-9 0H9" class="bars"/>
  </g>
}

pub view Sign(sign: Name?, is_selected: Bool) {
  <g class="sign" class.selected={is_selected}>
    if is_selected { <path d="M0 52l15 22h-30Z" class="pointer"/> }
    <rect x="-80" y="4" width="160" height="42" rx="7" class="board"/>
    for place in names.places {
      <g transform="translate({place * 30 - 60} 25)">
        if sign is some(name) {
          <g class="letter" key={name.text()} style.animation-delay="{place * 50}ms">
            <rect x="-13.5" y="-16" width="27" height="32" rx="3"/>
            <text y="9">"{Char(name.letters[place])}"</text>
          </g>
        } else {
          <rect x="-12.5" y="-15" width="25" height="30" rx="3" class="gap"/>
        }
      </g>
    }
  </g>
}
