// The grid of habits to write with. Each row is a trait, and each column is one person's style.
import ../art/faces { Guise, GuisePortrait, Portrait }
import ../art/lettering { Lettering }
import ../art/paper { Stationery }
import ../draft
import ../rules/people { Person, Resident, phantom_style, seafarer_style, your_style }
import ../rules/style { Punctuation, Style, Trait }
import ./choice { Choice }

type Face = real(Person) | invented(Guise)
data Model { key label: Text, face: Face, style: Style }

const models: List<Model> = [Model { label: "Yourself", face: :real(:you), style: your_style }]
  + Resident.all.map(it => Model { label: it.short, face: :real(:neighbor(it)), style: it.style() })
  + [
    Model { label: "A seafarer", face: :invented(:seafarer), style: seafarer_style },
    Model { label: "A phantom", face: :invented(:phantom), style: phantom_style },
  ]

pub view Habits() {
  <div class="habits">
    <div class="habit-row" role="group" aria-label="Copy a whole style">
      <span class="row-name">"Write like"</span>
      for model in models {
        <button
          type="button"
          class="plain model"
          aria-label="Write like {model.label}"
          aria-pressed={draft.move.style == model.style}
          on.click={draft.imitate(model.style)}
        >
          <ModelPortrait face={model.face}/>
          {model.label}
        </button>
      }
    </div>
    for feature in Trait.all { <HabitRow feature={feature}/> }
  </div>
}

view HabitRow(feature: Trait) {
  <div class="habit-row" role="radiogroup" aria-label={feature.label}>
    <span class="row-name">
      {feature.label}
      if Resident.all.first_where(it => it.keen_on == feature) is some(expert) {
        <small>"{expert.short} looks here"</small>
      }
    </span>
    for model in models {
      <Choice
        class="habit"
        group="habit-{feature.name}"
        label="{feature.label}: {model.style.describe(feature)}"
        is_chosen={draft.move.style.shares(model.style, feature)}
        on.choose={draft.borrow(feature, model.style)}
      >
        <span class="owner"><ModelPortrait face={model.face}/></span>
        <Sample feature={feature} style={model.style}/>
      </Choice>
    }
  </div>
}

view ModelPortrait(face: Face) {
  match face {
    :real(person) => <Portrait person={person}/>
    :invented(guise) => <GuisePortrait guise={guise}/>
  }
}

view Sample(feature: Trait, style: Style) {
  match feature {
    :paper => <svg class="swatch" viewBox="0 0 190 50" aria-hidden="true">
      <Stationery paper={style.paper}/>
    </svg>
    :pen => <span class="pen"><Lettering text="Shh" pen={style.pen}/></span>
    :punctuation => <b class="marks">{marks(style.punctuation)}</b>
    else => {}
  }
  <span>{style.describe(feature)}</span>
}

fn marks(punctuation: Punctuation) -> Text {
  match punctuation {
    :bare => "oh"
    :shouting => "OH."
    else => "Oh{punctuation.between}"
  }
}
