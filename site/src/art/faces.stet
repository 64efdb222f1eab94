// Everyone's head and shoulders, each drawn in a square of 100.
import ../rules/messages { Reaction }
import ../rules/people { Person }

pub type Mood = calm | pleased | cross | puzzled

pub table mood_for(reaction: Reaction) -> Mood {
  :answer => :puzzled
  :prank  => :cross
  :cake   => :pleased
}

// A name is always written beside a portrait, so screen readers skip the picture.
pub view Portrait(person: Person, mood: Mood = :calm) {
  <svg class="portrait" viewBox="8 4 84 84" aria-hidden="true" data-person={slug(person)}>
    <Bust person={person} mood={mood}/>
  </svg>
}

// The tenant has one face, but the desk offers two sets of habits to invent them from.
pub type Guise = seafarer | phantom

pub view GuisePortrait(guise: Guise) {
  <svg class="portrait" viewBox="8 4 84 84" aria-hidden="true" data-guise={guise.name}>
    <g stroke-linecap="round" stroke-linejoin="round">
      match guise {
        :seafarer => <Seafarer/>
        :phantom => <Phantom/>
      }
    </g>
  </svg>
}

// The name by which the style sheets know a person.
pub fn slug(person: Person) -> Text {
  match person {
    :you => "you"
    :neighbor(resident) => resident.name
    :tenant => "tenant"
  }
}

pub view Bust(person: Person, mood: Mood) {
  <g stroke-linecap="round" stroke-linejoin="round">
    match person {
      :you => <You mood={mood}/>
      :neighbor(:grimsby) => <Grimsby mood={mood}/>
      :neighbor(:pym) => <Pym mood={mood}/>
      :neighbor(:dex) => <Dex mood={mood}/>
      :neighbor(:rao) => <Rao mood={mood}/>
      :neighbor(:valeska) => <Valeska mood={mood}/>
      :tenant => <Tenant/>
    }
  </g>
}

table mouth(mood: Mood) -> Str {
  :calm    => "M45 63q5 3 10 0"
  :pleased => "M42 61q8 9 16 0"
  :cross   => "M44 66q6-6 12 0"
  :puzzled => "M45 65q3-3 5-1t6-2"
}

table eyebrows(mood: Mood) -> Str {
  :calm    => "M37 42q4-2 8 0M55 42q4-2 8 0"
  :pleased => "M37 41q4-4 8-1M55 40q4-3 8 1"
  :cross   => "M37 40l9 4M63 40l-9 4"
  :puzzled => "M37 43h8M55 40q4-5 9-1"
}

view Head(skin: Literal, clothes: Literal, mood: Mood, lips: Literal = "#3a2622") {
  <path d="M18 104q-2-30 32-30t32 30z" fill={clothes}/>
  <path d="M43 66h14v10q-7 7-14 0z" fill={skin}/>
  <path d="M29 47a4 5 0 1 0 2 10M71 47a4 5 0 1 1-2 10" fill={skin}/>
  <ellipse cx="50" cy="49" rx="21" ry="24" fill={skin}/>
  <path d="M36 58h0M64 58h0" stroke="#e2584a" stroke-width="8" opacity="0.22"/>
  <path d="M41.5 49v1M58.5 49v1" stroke="#2b1d1a" stroke-width="4"/>
  <path d="M51 51q3 5-2 6" fill="none" stroke="#5a2f20" stroke-width="1.5" opacity="0.5"/>
  <path d={eyebrows(mood)} fill="none" stroke="#3a2622" stroke-width="2"/>
  <path d={mouth(mood)} fill="none" stroke={lips} stroke-width="2.4"/>
}

view You(mood: Mood) {
  <Head skin="#e9b98f" clothes="#5b86c9" mood={mood}/>
  <path d="M30 82v22M40 79v25M60 79v25M70 82v22" stroke="#dce8fa" stroke-width="3"/>
  <path d="M28 44q-6-16 6-22l-1-7 9 4 6-8 5 8 10-4-1 8q14 4 10 21l-6-10H34z" fill="#6a4128"/>
  <path d="M30 30q20-8 40 0q0 10-11 8l-9-3-9 3q-11 2-11-8" fill="#f4cf55"/>
  <path d="M37 32q3 3 7 0M56 32q4 3 7 0" fill="none" stroke="#6a4128" stroke-width="1.4"/>
}

view Grimsby(mood: Mood) {
  <Head skin="#f1c7ab" clothes="#2d406b" mood={mood}/>
  <path d="M40 75l10 5 10-5-10 24z" fill="#fff"/>
  <path d="M47 80h6l-1 4 2 10-4 5-4-5 2-10z" fill="#b5382e"/>
  <path d="M29 49q-7-12 4-19l1 12zM71 49q7-12-4-19l-1 12z" fill="#a9a7a8"/>
  <path d="M40 28q10-6 21 0M42 32q9-5 18 0" fill="none" stroke="#a9a7a8" stroke-width="1.4"/>
  <path d="M50 56q-10-2-14 7q9 0 14-3q5 3 14 3q-4-9-14-7" fill="#8e8b8d"/>
  <path
    d="M48 49a6.5 6.5 0 1 0 0 0.1h4a6.5 6.5 0 1 0 0-0.1"
    fill="none"
    stroke="#6b5426"
    stroke-width="1.5"
  />
}

view Pym(mood: Mood) {
  <path
    d="M28 50h0M26 38h0M32 27h0M43 21h0M57 21h0M68 27h0M74 38h0M72 50h0"
    stroke="#e6dcf2"
    stroke-width="19"
  />
  <Head skin="#f7d3bf" clothes="#dd7f9b" mood={mood} lips="#b34c66"/>
  <path d="M34 33h0M44 28h0M56 28h0M66 33h0" stroke="#f3edfa" stroke-width="14"/>
  <path d="M50 80q-6 10-14-2l6-4zM50 80q6 10 14-2l-6-4z" fill="#fff"/>
  <circle cx="50" cy="82" r="3.4" fill="#7b4fa6"/>
}

view Dex(mood: Mood) {
  <path d="M28 44l-3 14M32 42l-3 20M72 44l3 14M68 42l3 20" stroke="#2a1b16" stroke-width="5"/>
  <Head skin="#a8704a" clothes="#4b7d4f" mood={mood}/>
  <path d="M34 75q16 16 32 0" fill="none" stroke="#38623d" stroke-width="6"/>
  <path d="M44 84v12M56 84v9" stroke="#f3ead7" stroke-width="2"/>
  <path d="M29 34q0-22 21-22t21 22z" fill="#ec8332"/>
  <rect x="27" y="28" width="46" height="10" rx="4" fill="#cf661b"/>
}

view Rao(mood: Mood) {
  <circle cx="50" cy="18" r="10" fill="#211b24"/>
  <Head skin="#c68d60" clothes="#3a9c9a" mood={mood}/>
  <path d="M28 50q-5-28 22-28t22 28q-2-16-18-19q-6 8-20 8z" fill="#211b24"/>
  <path d="M39 13l24 8" stroke="#f0c040" stroke-width="2.4"/>
  <path
    d="M35 45.5h13v9H35zM52 45.5h13v9H52zM48 49h4"
    fill="none"
    stroke="#2b2430"
    stroke-width="1.5"
  />
  <path d="M39 75q-5 10-1 18M61 75q5 6 3 11" fill="none" stroke="#2b2430" stroke-width="2.2"/>
  <circle cx="64" cy="87" r="3.6" fill="#e4e8ec"/>
}

view Valeska(mood: Mood) {
  <Head skin="#f4d6c0" clothes="#6b2150" mood={mood} lips="#c4123a"/>
  <path d="M26 46q-8-30 24-32t24 32q-6-12-24-15q-18 3-24 15" fill="#b5213f"/>
  <path
    d="M30 30q10-4 20 1q10-5 20-1M38 18q8 4 12 13q4-9 12-13"
    fill="none"
    stroke="#841630"
    stroke-width="1.6"
  />
  <path d="M50 28q0-22 24-22q-4 16-24 22" fill="#f2c14e"/>
  <circle cx="50" cy="29" r="4.2" fill="#2aa198" stroke="#f2c14e" stroke-width="1.6"/>
  <path d="M39 48l-3-2M61 48l3-2M61 60h0" stroke="#2b1d1a" stroke-width="1.8"/>
  <path d="M28 60v4M72 60v4" stroke="#f2c14e" stroke-width="4"/>
  <path d="M36 77q14 16 28 0" fill="none" stroke="#fff" stroke-width="4.5" stroke-dasharray="0 5"/>
}

view Tenant() {
  <path d="M18 104q-2-30 32-30t32 30z" fill="#57507a"/>
  <ellipse cx="50" cy="52" rx="20" ry="23" fill="#2a2540"/>
  <path d="M26 60l24 20 24-20-4 22-20 8-20-8z" fill="#6f679a"/>
  <path d="M31 37l4-21q8 4 15 0q7 4 15 0l4 21z" fill="#57507a"/>
  <path d="M32 33h36" stroke="#f2c14e" stroke-width="4" stroke-linecap="butt"/>
  <path d="M19 39q31-5 62 0" fill="none" stroke="#57507a" stroke-width="6"/>
  <path d="M42 51v2M58 51v2" stroke="#fff6d6" stroke-width="5"/>
}

view Seafarer() {
  <Head skin="#e3a57c" clothes="#1f3560" mood={:calm}/>
  <path d="M28 52q-2 32 22 36q24-4 22-36q-6 10-22 6q-16 4-22-6" fill="#f4f1ea"/>
  <path d="M45 66q5 3 10 0" fill="none" stroke="#3a2622" stroke-width="2.4"/>
  <path d="M29 32q-12-16 21-19q33 3 21 19z" fill="#fff"/>
  <path d="M29 29h42l2 9q-23 5-46 0z" fill="#1f3560"/>
  <circle cx="50" cy="25" r="4.5" fill="#f2c14e"/>
}

view Phantom() {
  <path d="M25 46q0-30 25-30t25 30l4 38-10-6-9 8-10-8-10 8-9-8-10 6z" fill="#f3f0fa"/>
  <path d="M41 41v5M59 41v5" stroke="#26222b" stroke-width="8"/>
  <ellipse cx="50" cy="61" rx="5" ry="7" fill="#26222b"/>
}
