// What the player has chosen but not yet acted on. A note's style carries over to the next night.
import json { Json }
import ./game
import ./rules/messages { Message }
import ./rules/people { Landing, Person, your_style }
import ./rules/style { Style, Trait }
import ./rules/week { Move }

// game.stet keeps this in the browser, beside the game.
pub type Draft {
  message: Message = :complain,
  style: Style = your_style,
  landing: Landing = :lobby,
  accused: Person? = none,
}

pub Draft is Json

pub fn Draft.new() -> Draft { Draft {} }

// Once a message has been used, the first that hasn't takes its place.
live message = if game.week.said.has(game.draft.message) {
  Message.all.first_where(it => not game.week.said.has(it))
    else panic("there are more messages than nights")
} else {
  game.draft.message
}

pub live move = Move { message: @message, style: game.draft.style, landing: game.draft.landing }
pub live accused = game.draft.accused

pub fn choose_message(choice: Message) { game.change_draft(it => it.message = choice) }

pub fn choose_landing(choice: Landing) { game.change_draft(it => it.landing = choice) }

pub fn borrow(feature: Trait, model: Style) {
  game.change_draft(it => it.style = it.style.borrowing(feature, model))
}

pub fn imitate(model: Style) { game.change_draft(it => it.style = model) }

pub fn choose_accused(choice: Person) { game.change_draft(it => it.accused = choice) }
