// How the page speaks of each resident.
import ../rules/people { Resident }

pub data Character { they: Text, their: Text, cake: Text, prank: Text }

pub fn character(resident: Resident) -> Character {
  match resident {
    :grimsby => Character {
      they: "he",
      their: "his",
      cake: "a regulation fruitcake",
      prank: "a traffic cone",
    }
    :pym => Character {
      they: "she",
      their: "her",
      cake: "a Victoria sponge",
      prank: "Gerald the gnome",
    }
    :dex => Character {
      they: "they",
      their: "their",
      cake: "an experimental brownie",
      prank: "a ripe bin bag",
    }
    :rao => Character {
      they: "she",
      their: "her",
      cake: "a carrot cake",
      prank: "an armed alarm clock",
    }
    :valeska => Character {
      they: "she",
      their: "her",
      cake: "a red velvet cake",
      prank: "three dead roses",
    }
  }
}
