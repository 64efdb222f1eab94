import ./deeds { all_deeds }
import ./people { everyone }
import ./plain { plain_standings }
import ./plots { Plot, crossed_deeds, framing_dex, lone_confession, two_allies, week_of }

const dex = Person.neighbor(:dex)

test "a new week starts every standing at 0" (one: Person, other: Person) {
  expect standing(all_deeds(week_of([])), one, other) == 0
}

test "two cakes make friends and two pranks make enemies, but not at one's own door" {
  monday = all_deeds(week_of(framing_dex[..1]))
  expect everyone.map(other => standing(monday, dex, other)) == [0, -1, 0, 0, -1, 1, 0]
  expect everyone.all(other => terms(monday, dex, other) == :neutral)

  tuesday = all_deeds(week_of(framing_dex[..2]))
  expect everyone.map(other => standing(tuesday, other, dex)) == [0, -2, 0, 0, -2, 2, 0]
  expect everyone.map(other => terms(tuesday, dex, other))
    == [:neutral, :enemies, :neutral, :neutral, :enemies, :friends, :neutral]
  expect left_between(tuesday, dex, :neighbor(:valeska)).map(it => it.doer) == [:valeska, :valeska]
  expect left_between(tuesday, dex, :neighbor(:pym)).is_empty()
}

test "what goes to either door is counted in one standing" {
  deeds = all_deeds(week_of(crossed_deeds))
  expect left_between(deeds, dex, :neighbor(:grimsby)).map(it => it.doer)
    == [:grimsby, :grimsby, :dex]
  expect standing(deeds, dex, :neighbor(:grimsby)) == -1
}

test "you and the tenant have standings too" {
  yours = all_deeds(week_of(two_allies))
  expect everyone.map(other => standing(yours, :you, other)) == [0, 0, 2, -2, 2, 0, 0]
  tenants = all_deeds(week_of(lone_confession))
  expect everyone.map(other => standing(tenants, :tenant, other)) == [0, 0, 0, 0, 3, -3, 0]
}

test "an eaten cake changes no standing, and a prank can end a friendship" {
  deeds = all_deeds(week_of(framing_dex))
  expect deeds.filter(it => it.is_eaten).map(it => it.doer) == [:grimsby]
  expect everyone.map(other => standing(deeds, dex, other)) == [0, -2, -1, 0, -2, 1, 0]
  expect left_between(deeds, dex, :neighbor(:grimsby)).size == 2
}

test "every standing in any week matches the plain account" (plot: Plot) {
  week = plot.week()
  (deeds, scores) = (all_deeds(week), plain_standings(week))
  for one in everyone {
    for other in everyone {
      expect standing(deeds, one, other) == scores.get((one, other))
    }
  }
}
