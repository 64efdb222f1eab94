import icons { Icon }
import widgets/dialog
import ../game

pub view RestartButton() {
  <button
    class="ghost small"
    aria-label="Start over"
    disabled={game.week.said.is_empty()}
    on.click={if await is_sure() { game.start_over() }}
  >
    <Icon name={icons.rotate_ccw}/>
    <span class="wide-only">"Start over"</span>
  </button>
}

fn is_sure() -> Bool {
  await dialog.confirm(
    "Start the week again?",
    detail: "Every note comes down, and the kettle may change hands.",
    accept: "Take them down",
    is_destructive: true,
  )
}
