// The eight kinds of stationery, each drawn on a sheet of 300 by 260.
import ../rules/style { Paper }
import ./layout { first_baseline, line_height }

const ruled_lines =
  List.filled_by(7, i => "M0 {first_baseline + 3.0 + F64(i) * line_height}h300").join("")

const squares = List.filled_by(23, i => "M{i * 13 + 7} 0v260").join("")
  + List.filled_by(20, i => "M0 {i * 13 + 6}h300").join("")

const stave = List.filled_by(5, i => "M14 {14 + i * 5}h272").join("")
const melody: List<Int> = [34, 29, 24, 26, 19, 21, 29, 16]

pub view Stationery(paper: Paper) {
  match paper {
    :notepad => <Notepad/>
    :letterhead => <Letterhead/>
    :floral => <FloralCard/>
    :pizza_box => <PizzaBox/>
    :graph => <GraphPaper/>
    :score => <SheetMusic/>
    :airmail => <Airmail/>
    :mourning => <MourningCard/>
  }
}

view Notepad() {
  <rect width="300" height="260" rx="3" fill="#fbeea0"/>
  <path d={ruled_lines} stroke="#a9c0c4"/>
  <path d="M19 0v260M22 0v260" stroke="#e59a86"/>
  <path d="M0 0h300v16H0z" fill="#ecd472"/>
}

view Letterhead() {
  <rect width="300" height="260" fill="#fdfcf7"/>
  <path d="M20 9h22v14q0 9-11 13q-11-4-11-13z" fill="#24365e"/>
  <path d="M24 23l7-8 7 8" fill="none" stroke="#e3b94e" stroke-width="3"/>
  <text x="52" y="26" font-family="Georgia, serif" font-size="11" fill="#24365e" textLength="226">
    "THE RESIDENTS' ASSOCIATION"
  </text>
  <path d="M52 33h228M52 36h228M20 246h260" stroke="#24365e" stroke-width="0.9"/>
}

view FloralCard() {
  <rect width="300" height="260" rx="16" fill="#fde4e8"/>
  <rect
    x="9"
    y="9"
    width="282"
    height="242"
    rx="10"
    fill="none"
    stroke="#e8a3b4"
    stroke-width="2.5"
    stroke-dasharray="0.1 6"
    stroke-linecap="round"
  />
  for turn in [
    "translate(24 23)",
    "translate(274 24) scale(-1 1)",
    "translate(24 240) scale(0.8 -0.8)",
  ] {
    <g transform={turn}>
      <path d="M8 -2q20-16 38-4q-16 14-38 4M-4 8q-14 12-10 28q14-8 10-28" fill="#8fb583"/>
      <Flower size={1.0} color="#e2738f"/>
      <g transform="translate(23 5)"><Flower size={0.6} color="#b48ad0"/></g>
    </g>
  }
}

view Flower(size: F64, color: Literal) {
  <g transform="scale({size})">
    for petal in 0..5 {
      <circle cy="-8" r="6.5" fill={color} transform="rotate({petal * 72})"/>
    }
    <circle r="4.5" fill="#fbd977"/>
  </g>
}

view PizzaBox() {
  <path
    d="M2 0H298L300 40 295 71 300 118 296 160 300 205 294 250 262 259 231 252 190 260 152 253 118 260 70 251 38 259 3 252 0 190 4 130 0 70z"
    fill="#dab583"
  />
  <path d="M2 12h296" stroke="#c2452f" stroke-width="8" stroke-dasharray="8"/>
  <path d="M10 20h288" stroke="#c2452f" stroke-width="8" stroke-dasharray="8"/>
  <g fill="#a9773c" opacity="0.3">
    <path d="M222 150q30-22 48 4t-12 44q-28 8-40-10t4-38"/>
    <circle cx="204" cy="198" r="6"/>
    <circle cx="44" cy="226" r="13"/>
  </g>
}

view GraphPaper() {
  <rect width="300" height="260" fill="#eef8f3"/>
  <path d={squares} stroke="#b4dccd" stroke-width="0.8"/>
  for hole in 0..3 {
    <circle cx="12" cy={40 + hole * 90} r="5" fill="#7d9189"/>
  }
}

view SheetMusic() {
  <rect width="300" height="260" fill="#f6e9cd"/>
  <path d="{stave}M14 14v20M150 14v20M286 14v20" stroke="#6f5b41" stroke-width="0.8"/>
  <path d="M14 244h272M14 249h272M14 254h272" stroke="#bba784" stroke-width="0.8"/>
  <path
    d="M25 40q6 3 5-5l-3-24q3-9 5-2t-9 15q-3 9 6 9t2-10q-6 0-4 6"
    fill="none"
    stroke="#3c2f20"
    stroke-width="1.6"
  />
  for index, height in melody key index {
    x = 54 + index * 30
    <ellipse cx={x} cy={height} rx="3.8" ry="2.7" fill="#3c2f20"/>
    <path d="M{x + 3} {height}v-13" stroke="#3c2f20" stroke-width="1.2"/>
  }
}

view Airmail() {
  <rect width="300" height="260" fill="#e2eefa"/>
  <g fill="none" stroke-width="9" stroke-dasharray="18 36.2">
    <path d="M4.5 4.5h291v251H4.5z" stroke="#cf4640"/>
    <path d="M4.5 4.5h291v251H4.5z" stroke="#35569d" stroke-dashoffset="27"/>
  </g>
  <rect x="208" y="18" width="72" height="18" rx="2" fill="#35569d"/>
  <text
    x="214"
    y="31"
    font-family="sans-serif"
    font-size="10"
    font-weight="bold"
    fill="white"
    textLength="60"
  >
    "PAR AVION"
  </text>
}

view MourningCard() {
  <rect width="300" height="260" fill="#26222b"/>
  <rect x="11" y="11" width="278" height="238" fill="#e4dfe6"/>
  <rect x="16" y="16" width="268" height="228" fill="none" stroke="#26222b"/>
  <path d="M96 31h40M164 31h40M150 26l6 5-6 5-6-5z" stroke="#26222b" fill="#26222b"/>
}
