// What the player has chosen but not yet acted on. A note's style carries over to the next night.
import ./game
import ./rules/messages { Message }
import ./rules/people { Landing, Person, your_style }
import ./rules/style { Style, Trait }
import ./rules/week { Move }

var chosen_message = Message.complain
var style = your_style
var landing = Landing.lobby
pub var accused: Person? = none

// Once a message has been used, the first that hasn't takes its place.
live message = if game.week.said.has(@chosen_message) {
  Message.all.first_where(it => not game.week.said.has(it))
    else panic("there are more messages than nights")
} else {
  @chosen_message
}

pub live move = Move { message: @message, style: @style, landing: @landing }

pub fn choose_message(choice: Message) { @chosen_message = choice }

pub fn choose_landing(choice: Landing) { @landing = choice }

pub fn borrow(feature: Trait, model: Style) { @style = @style.borrowing(feature, model) }

pub fn imitate(model: Style) { @style = model }

pub fn choose_accused(choice: Person) { @accused = choice }

pub fn clear() {
  (@chosen_message, @style, @landing, @accused) = (:complain, your_style, :lobby, none)
}
