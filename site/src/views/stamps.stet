// The list of mischief to try for, and the stamps that mark what's been managed.
import icons { Icon }
import ../game
import ../rules/mischief { Mischief }

pub view MischiefList() {
  <div class="brief">
    <h2>"Mischief"</h2>
    <p>"None of this is required of you. All ten can be done in one week, with planning."</p>
  </div>
  <ul class="goals">
    for mischief in Mischief.all {
      is_done = game.mischief.has(mischief)
      <li class.done={is_done}>
        <Icon name={if is_done { icons.circle_check_big } else { icons.circle_dashed }}/>
        <span><b>{mischief.title}</b>{mischief.goal}</span>
        if is_done { <span class="stamp">"Done"</span> }
      </li>
    }
  </ul>
}

pub view Stamps(earned: [Mischief]) {
  <ul class="stamps" aria-label="Mischief managed">
    for mischief in earned {
      <li class="stamp" data-tip={mischief.goal}>{mischief.title}</li>
    }
  </ul>
}
