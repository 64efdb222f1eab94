// What residents leave at doors. Each thing stands on the origin, and is up to 30 wide.
import ../rules/messages { Reaction }
import ../rules/people { Resident }

pub view GiftIcon(doer: Resident, reaction: Reaction, is_eaten: Bool = false) {
  <svg class="gift-icon" viewBox="-17 -31 34 34" aria-hidden="true">
    match reaction {
      :cake if is_eaten => <Crumbs baker={doer}/>
      :cake => <g transform="translate(0 -4)"><Cake baker={doer}/></g>
      :prank => <Prank prankster={doer}/>
      :answer => <Scribble/>
    }
  </svg>
}

table recipe(baker: Resident) -> (Literal, Literal) {
  :grimsby => ("#8a5230", "#f5e6b8")
  :pym     => ("#f0c878", "#f29bb3")
  :dex     => ("#4f2f22", "#8fd07a")
  :rao     => ("#d9853b", "#fffaf0")
  :valeska => ("#b5213f", "#3d2019")
}

pub view Cake(baker: Resident) {
  (sponge, icing) = recipe(baker)

  <g stroke="#4a2c1c" stroke-width="0.7">
    <rect x="-12" y="-14" width="24" height="13" rx="2" fill={sponge}/>
    <path d="M-12 -5h24" stroke={icing} stroke-width="1.6"/>
    <path d="M-12 -10v-2q0-3 3-3h18q3 0 3 3v2q-3 4-6 0q-3 4-6 0q-3 4-6 0q-3 4-6 0" fill={icing}/>
    <circle cy="-17" r="2.4" fill="#d6283b"/>
    <rect x="-15" y="-2" width="30" height="2.4" rx="1.2" fill="#fff"/>
  </g>
}

view Crumbs(baker: Resident) {
  <g class="crumbs" stroke-linecap="round">
    <ellipse cy="-11" rx="15" ry="7" fill="#fff" stroke="#4a2c1c" stroke-width="0.7"/>
    <path d="M-8 -12h1M-3 -8h0M-2 -14h0M8 -9h0" stroke={recipe(baker).0} stroke-width="2.6"/>
    <path
      d="M13 -24l-8 9M0 -13l3-4 4 4-3 3M5 -15l-3 3.5"
      fill="none"
      stroke="#6b6f76"
      stroke-width="1.2"
    />
  </g>
}

pub view Prank(prankster: Resident) {
  <g stroke-linecap="round" stroke-linejoin="round">
    match prankster {
      :grimsby => <TrafficCone/>
      :pym => <Gnome/>
      :dex => <BinBag/>
      :rao => <AlarmClock/>
      :valeska => <DeadRoses/>
    }
  </g>
}

view TrafficCone() {
  <path d="M-2 -27h4l7 25H-9z" fill="#f0701e"/>
  <path d="M-4 -20h8l1.4 5H-5.4zM-6.5 -11h13l1 4h-15z" fill="#fff"/>
  <rect x="-12" y="-3" width="24" height="3" rx="1" fill="#b84c0e"/>
}

view Gnome() {
  <path d="M-8 0q-1-13 8-13t8 13z" fill="#3a66b0"/>
  <circle cy="-15" r="5.5" fill="#f3c6a5"/>
  <path d="M-6 -14q6 3 12 0q0 7-6 11q-6-4-6-11" fill="#fff"/>
  <path d="M-6.5 -18L1 -30l5.5 12z" fill="#d3302f"/>
  <path d="M-3.5 -17l2 1.5M3.5 -17l-2 1.5" stroke="#221" stroke-width="1.3"/>
}

view BinBag() {
  <path d="M-9 0q-7-12 7-18l-4-6 6 2 5-3-2 7q13 6 6 18z" fill="#33383a"/>
  <path d="M-3 -18h6M-7 -6q0-5 3-7" fill="none" stroke="#b9c3c4" stroke-width="1.3"/>
  <path
    d="M-10 -17q-3-3 0-5t0-5M10 -17q-3-3 0-5t0-5"
    fill="none"
    stroke="#6d9a2e"
    stroke-width="1.5"
  />
}

view AlarmClock() {
  <path d="M-7 0l3-5M7 0l-3-5M-12 -23l-2-2M12 -23l2-2" stroke="#444" stroke-width="1.6"/>
  <path d="M-7 -19h0M7 -19h0" stroke="#e0ad2e" stroke-width="7"/>
  <circle cy="-11" r="8.5" fill="#fff" stroke="#c4352c" stroke-width="2.6"/>
  <path d="M0 -17v6h4.5" fill="none" stroke="#222" stroke-width="1.4"/>
}

view DeadRoses() {
  <path
    d="M0 -10q-3-20-10-11M0 -10q1-26 6-16M0 -10q7-15 11-5"
    fill="none"
    stroke="#6a6234"
    stroke-width="1.4"
  />
  <path d="M-10 -19v1.5M6 -24v1.5M11 -13v1.5" stroke="#55202e" stroke-width="5.5"/>
  <path d="M-3 -12h6q6 8 2 12H-5q-4-4 2-12" fill="#5d4a86"/>
}

view Scribble() {
  <g transform="rotate(-6)">
    <rect x="-11" y="-27" width="24" height="24" fill="#fff" stroke="#b9a987" stroke-width="0.8"/>
    <path
      d="M-7 -18h15M-7 -13h16M-7 -8h9"
      stroke="#23449e"
      stroke-width="1.4"
      stroke-linecap="round"
    />
    <circle cx="1" cy="-26" r="2.4" fill="#d3302f"/>
  </g>
}
