// The parts of Number Nine that never change. The drawing is 360 wide and 690 high.
import ../rules/people { Landing }

pub const attic_floor = 210

pub fn floor_of(landing: Landing) -> Int { 660 - 150 * Int(landing) }

pub view House() {
  <rect x="62" y="62" width="30" height="44" fill="#8c4a3a"/>
  <rect x="58" y="56" width="38" height="9" rx="2" fill="#b9a58e"/>
  <path d="M0 216L44 88h272l44 128z" fill="#4b4f70"/>
  <path d="M38 88h284" stroke="#686d94" stroke-width="8" stroke-linecap="round"/>
  <path d="M30 210L64 100h232l34 110z" fill="#8d7b80"/>
  <path d="M64 100l36 0-48 40M296 100h-36l48 40" fill="none" stroke="#63504f" stroke-width="6"/>
  <circle cx="268" cy="160" r="20" fill="var(--window)" stroke="#63504f" stroke-width="5"/>
  <path d="M248 160h40M268 140v40" stroke="#63504f" stroke-width="3"/>
  <rect x="6" y="210" width="348" height="460" fill="#8c4a3a"/>
  <path d="M11 212v458M349 212v458" stroke="#a65c47" stroke-width="10" stroke-dasharray="8 5"/>
  for landing in Landing.all { <Storey landing={landing}/> }
  <path d="M16 215h328" stroke="#5d3a2b" stroke-width="10"/>
  <rect y="668" width="360" height="16" rx="4" fill="#77788f"/>
}

table wallpaper(landing: Landing) -> Literal {
  :lobby  => "#e9d6a8"
  :middle => "#cfdcbc"
  :top    => "#e8c9bb"
}

view Storey(landing: Landing) {
  <g transform="translate(0 {floor_of(landing)})">
    <rect x="16" y="-140" width="328" height="140" fill={wallpaper(landing)}/>
    <path d="M16 -90h328" stroke="#fff" stroke-width="100" stroke-dasharray="5 11" opacity="0.18"/>
    <rect x="16" y="-38" width="328" height="38" fill="#000" opacity="0.12"/>
    <path d="M232 -66L140 -140h-14l92 74z" fill="#5d3a2b" opacity="0.3"/>
    <path d="M128 0v-9h13v-9h13v-9h13v-9h13v-9h13v-9h13v-9h26V0z" fill="#9b6a48"/>
    <path
      d="M127 -9h14m0-9h13m0-9h13m0-9h13m0-9h13m0-9h13m0-9h27"
      stroke="#b5382e"
      stroke-width="3"
    />
    <path d="M204 0v-26l18-10V0z" fill="#7c5136"/>
    <path d="M16 5h328" stroke="#5d3a2b" stroke-width="10"/>
  </g>
}

// The kettle stands on the origin, with its spout raised like a tenor's chin.
pub view SingingKettle() {
  <g stroke-linecap="round" stroke-linejoin="round">
    <path d="M-15 -30q15-30 30 0" fill="none" stroke="#c9b79c" stroke-width="4"/>
    <path d="M16 -8q14-4 12-16l8-10-6-4-9 11-6 3z" fill="#c8702f"/>
    <path d="M-22 0q-4-34 22-34T22 0z" fill="#e08a3c"/>
    <path d="M-23 0h46M-8 -34h16M0 -38h0" stroke="#9a4f20" stroke-width="4"/>
    <path d="M-16 -12q0-12 6-16" fill="none" stroke="#f8c98e" stroke-width="2.5"/>
    <path d="M-6 -21q3 3 6 0M7 -21q3 3 6 0" fill="none" stroke="#3b2f2f" stroke-width="1.6"/>
    <ellipse cx="4" cy="-11" rx="3.6" ry="5" fill="#5a1d1d"/>
  </g>
}

pub view Quaver() {
  <ellipse rx="4.4" ry="3.3" transform="rotate(-20)"/>
  <path d="M2.8 0v-17q2 1 6 5t0 9q2-6-4-8V0z"/>
}
