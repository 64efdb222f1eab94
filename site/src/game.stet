// The game in progress, which is kept in the browser and shared by its tabs.
import storage
import ./draft { Draft }
import ./rules/deeds { all_deeds }
import ./rules/kettle { Kettle }
import ./rules/mischief { earned }
import ./rules/people { Person, Resident }
import ./rules/progress { Progress }
import ./rules/style { Trait }
import ./rules/week { Move }

fn new_game() -> Progress {
  owner = Resident.all[Random.below(Resident.all.size)]
  tell = Trait.all[Random.below(Trait.all.size)]
  Progress(Kettle { owner, tell })
}

var first_game = new_game()
live saved = storage.slot("game", @first_game)
live saved_draft = storage.slot("draft", Draft())

pub live draft = @saved_draft.value
pub live week = @saved.value.week()
pub live deeds = all_deeds(@week)
pub live stage = @saved.value.stage()
pub live solution = @saved.value.solution()
pub live tenant_name = @saved.value.tenant_name
pub live mischief = earned(@week, @solution)
pub live new_mischief = @saved.value.new_mischief()

// A morning belongs to the night before it.
pub live night = if @stage == :night { @week.said.size + 1 } else { @week.said.size }

// A tab that was frozen has missed what the others saved, so its buttons can be about a game that
// has moved on. Then it only catches up, and this returns false.
fn change_as_shown(make_change: pure fn(edit Progress)) -> ignorable Bool {
  shown = (@week, @stage)
  @saved.change(newest => {
    is_as_shown = (newest.week(), newest.stage()) == shown
    if is_as_shown { make_change(edit newest) }
    is_as_shown
  })
}

pub fn pin(move: Move) { change_as_shown(it => it.pin(move)) }

pub fn end_morning() { change_as_shown(it => it.end_morning()) }

pub fn accuse(person: Person) { change_as_shown(it => it.accuse(person)) }

pub fn start_over() {
  fresh = new_game()
  if change_as_shown(it => it = fresh) { @saved_draft.set(Draft()) }
}

pub fn name_tenant(name: Str) { @saved.change(it => it.name_tenant(name)) }

pub fn change_draft(make_change: pure fn(edit Draft)) { @saved_draft.change(make_change) }
