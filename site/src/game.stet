// The game in progress.
import ./rules/kettle { Kettle }
import ./rules/mischief { managed }
import ./rules/people { Person, Resident }
import ./rules/progress { Progress }
import ./rules/style { Trait }
import ./rules/week { Move }

fn random_kettle() -> Kettle {
  Kettle {
    owner: Resident.all[Random.below(Resident.all.size)],
    tell: Trait.all[Random.below(Trait.all.size)],
  }
}

var progress = Progress { kettle: random_kettle() }

pub live week = @progress.week()
pub live stage = @progress.stage()
pub live mischief = managed(@week, @accusation)
pub live new_mischief = @progress.new_mischief()

// A morning belongs to the night before it.
pub live night = if @stage == :night { @week.said.size + 1 } else { @week.said.size }

pub fn pin(move: Move) { @progress.pin(move) }

pub fn end_morning() { @progress.is_morning = false }

pub live tenant_name = @progress.tenant_name

pub fn name_tenant(name: Str) { @progress.tenant_name = name }

pub live accusation = @progress.accusation

pub fn accuse(person: Person) { @progress.accuse(person) }
