import ./messages { Message }
import ./people { your_style }

fn move(message: Message) -> Move { Move { message, style: your_style, landing: :lobby } }

test "a game goes through seven nights and mornings, a meeting and the reveal" (kettle: Kettle) {
  var progress = Progress { kettle }
  for message in Message.all[..7] {
    progress.accuse(:you)
    expect progress.stage() == :night
    progress.pin(move(message))
    progress.pin(move(:confess))
    expect progress.stage() == :morning and progress.moves.last()?.message == message
    progress.is_morning = false
  }

  expect progress.stage() == :meeting
  progress.accuse(:tenant)
  progress.accuse(:you)
  expect progress.stage() == :reveal and progress.accusation == :tenant
}
