import json
import ./messages { Message }
import ./people { your_style }

fn move(message: Message) -> Move { Move { message, style: your_style, landing: :lobby } }

test "a game goes through seven nights and mornings, a meeting and the reveal" (kettle: Kettle) {
  var progress = Progress { kettle }
  for message in Message.all[..7] {
    progress.accuse(:you)
    expect progress.stage() == :night
    progress.pin(move(message))
    progress.pin(move(:confess))
    expect progress.stage() == :morning and progress.moves.last()?.message == message
    progress.end_morning()
    expect progress.solution() is none
  }

  expect progress.stage() == :meeting
  progress.accuse(:tenant)
  progress.accuse(:you)
  expect progress.stage() == :reveal and progress.accusation == :tenant
  expect progress.solution()?.kettle == kettle
}

test "a saved game reads back as it was" (progress: Progress) {
  expect json.try_decode<Progress>(json.encode(progress)) == progress
}

test "a save that repeats a message, or has an eighth night, loses just those moves" (
  kettle: Kettle,
) {
  fair = Progress { kettle, moves: Message.all[..7].map(move) }
  padded = Progress { kettle, moves: [move(:complain)] + Message.all.map(move) }
  expect padded.week() == fair.week() and padded.stage() == :meeting
}
