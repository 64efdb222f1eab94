import ./kettle { Kettle }
import ./messages { Message }
import ./people { Landing, phantom_style, seafarer_style, your_style }
import ./plots { all_the_mischief, confusing_style, week_of }
import ./style { Style }
import ./week { Move }

// Plays a move, and returns the mischief that it adds.
fn gains(
  edit week: Week,
  message: Message,
  style: Style,
  landing: Landing = :lobby,
) -> List<Mischief> {
  before = earned(week, none)
  week.play(Move { message, style, landing })
  earned(week, none).filter(mischief => not before.has(mischief))
}

test "each kind of mischief comes on the night that earns it, whoever owns the kettle" {
  kettle = Kettle { owner: Resident.all[each(0..5)], tell: Trait.all[each(0..5)] }
  var week = Week(kettle)
  expect gains(edit week, :complain, confusing_style) == [:confusion]
  expect gains(edit week, :comfort, seafarer_style) == [:whispers]
  expect gains(edit week, :threaten, Resident.valeska.style()) == [:forgery]
  expect gains(edit week, :insinuate, Resident.pym.style()) == [:feud]
  expect gains(edit week, :praise, Resident.grimsby.style()) == [:romance]
  expect gains(edit week, :invite, your_style, landing: :top) == [:just_desserts, :quiet_word]
  expect gains(edit week, :confess, phantom_style) == [:lodger]

  // A confession alone needn't convict the tenant.
  expect mischief_if_accusing(week, :neighbor(kettle.owner)).filter(it => it != :scapegoat)
    == Mischief.all.filter(it => it != :scapegoat)
}

test "near misses earn nothing" (kettle: Kettle) {
  // Three readers aren't five, and retaliating against yourself isn't a feud.
  var week = Week(kettle)
  expect gains(edit week, :complain, Resident.valeska.style(), landing: :middle).is_empty()
  expect gains(edit week, :praise, phantom_style, landing: :middle).is_empty()
  expect not mischief_if_accusing(week, :you).has(:detective)
}

test "three suspects aren't utter confusion" (kettle: Kettle) {
  var week = Week(kettle)
  three_ways = Style { ..Resident.pym.style(), paper: :pizza_box, pen: :marker, punctuation: :tidy }
  expect gains(edit week, :praise, three_ways).is_empty()
  expect Set.of(suspects(week.board.notes[6])).size == 3
}

test "an eaten cake earns no mischief" (kettle: Kettle) {
  // Madame Valeska is your enemy by Wednesday, and Dex isn't.
  var week = Week(kettle)
  week.play(Move { message: :complain, style: your_style, landing: :top })
  week.play(Move { message: :threaten, style: your_style, landing: :top })
  expect gains(edit week, :praise, your_style, landing: :top).is_empty()
  expect all_deeds(week).last()?.is_eaten == true
  expect gains(edit week, :request, your_style, landing: :middle) == [:just_desserts]
}

test "a cake that's eaten doesn't return one that was left" (kettle: Kettle) {
  var week = Week(kettle)
  week.play(Move { message: :invite, style: Resident.valeska.style(), landing: :top })
  pranks = each(2, 3)
  for message in Message.all[..pranks] {
    week.play(Move { message, style: Resident.rao.style(), landing: :top })
  }

  expect gains(edit week, :praise, Resident.rao.style(), landing: :top).has(:romance)
    == (pranks == 2)
}

test "all the mischief can be managed in one week, whoever owns the kettle" {
  kettle = Kettle { owner: Resident.all[each(0..5)], tell: Trait.all[each(0..5)] }
  week = week_of(all_the_mischief, kettle: kettle)
  expect mischief_if_accusing(week, :neighbor(kettle.owner)) == Mischief.all
}
