// How two people stand with each other, going by what they've left at each other's doors.
import ./deeds { Deed }
import ./messages { Reaction }
import ./people { Person, everyone }

pub type Terms = friends | neutral | enemies

// The cakes and pranks that either has left at the other's door, in the order that they came.
pub fn left_between(deeds: [Deed], one: Person, other: Person) -> List<Deed> {
  claim result
    == deeds.filter(deed => is_left(deed, :cake, one, other) or is_left(deed, :prank, one, other))

  deeds.filter(deed => {
    doer = Person.neighbor(deed.doer)
    goodwill(deed) != 0
      and ((doer, deed.suspect) == (one, other) or (doer, deed.suspect) == (other, one))
  })
}

// What a deed adds to the standing between its doer and their suspect.
pub fn goodwill(deed: Deed) -> Int {
  if deed.is_eaten or deed.suspect == :neighbor(deed.doer) { return 0 }
  match deed.response {
    :cake(_) => 1
    :prank(_) => -1
    :answer(_) => 0
  }
}

// Whether a deed is one of these two leaving such a thing for the other, as README.md has it.
pub spec fn is_left(deed: Deed, thing: Reaction, one: Person, other: Person) -> Bool {
  one != other
    and deed.response.reaction() == thing
    and not deed.is_eaten
    and ((one == :neighbor(deed.doer) and other == deed.suspect)
      or (other == :neighbor(deed.doer) and one == deed.suspect))
}

pub fn standing(deeds: [Deed], one: Person, other: Person) -> Int {
  claim result
    == deeds.count(deed => is_left(deed, :cake, one, other))
      - deeds.count(deed => is_left(deed, :prank, one, other))

  left_between(deeds, one, other).sum(goodwill)
}

pub fn terms(deeds: [Deed], one: Person, other: Person) -> Terms {
  claim (result == :friends) == (standing(deeds, one, other) >= 2)
  claim (result == :enemies) == (standing(deeds, one, other) <= -2)

  score = standing(deeds, one, other)
  if score >= 2 { :friends } else if score <= -2 { :enemies } else { :neutral }
}

pub proof fn standings_are_mutual(deeds: [Deed], one: Person, other: Person) {
  claim standing(deeds, one, other) == standing(deeds, other, one)
  claim standing(deeds, one, one) == 0
}

pub data Pair { one: Person, other: Person }

pub const pairs: List<Pair> = pair_up(everyone)

fn pair_up(group: [Person]) -> List<Pair> {
  var found = List<Pair>()
  for at, one in group {
    for other in group[at + 1..] { found.push(Pair { one, other }) }
  }

  found
}

// Any two people are a pair just once.
claim every one: Person {
  every other: Person {
    pairs.count(it => it == Pair { one, other } or it == Pair { one: other, other: one })
      == if one == other { 0 } else { 1 }
  }
}

// The pairs whom some more deeds leave on different terms.
pub fn changed_pairs(earlier: [Deed], now: [Deed]) -> List<Pair> {
  claim every pair: Pair {
    result.has(pair)
      == (pairs.has(pair)
        and terms(earlier, pair.one, pair.other) != terms(now, pair.one, pair.other))
  }

  pairs.filter(pair => terms(earlier, pair.one, pair.other) != terms(now, pair.one, pair.other))
}
