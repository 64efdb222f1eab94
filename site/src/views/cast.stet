// How the page speaks of each resident.
import ../rules/people { Resident }

pub data Character {
  they: Text,
  their: Text,
  cake: Text,
  prank: Text,
  sketch: Text,
  confession: Text,
}

pub fn character(resident: Resident) -> Character {
  match resident {
    :grimsby => Character {
      they: "he",
      their: "his",
      cake: "a regulation fruitcake",
      prank: "a traffic cone",
      sketch: "Retired proofreader. Chairs the Association, and is most of it.",
      confession: "I have written to myself about it repeatedly.",
    }
    :pym => Character {
      they: "she",
      their: "her",
      cake: "a Victoria sponge",
      prank: "Gerald the gnome",
      sketch: "Has lived here since the war, and won't say which. Minds manners.",
      confession: "It was Harold's, dears. It's the only one who still sings to me.",
    }
    :dex => Character {
      they: "they",
      their: "their",
      cake: "an experimental brownie",
      prank: "a ripe bin bag",
      sketch: "Art student, year seven. Skips to the middle of everything.",
      confession: "It's my degree show. You have all been part of it.",
    }
    :rao => Character {
      they: "she",
      their: "her",
      cake: "a carrot cake",
      prank: "an armed alarm clock",
      sketch: "Works nights. Reads the label on the packet, never the prose.",
      confession: "You were the control group. I'm so sorry.",
    }
    :valeska => Character {
      they: "she",
      their: "her",
      cake: "a red velvet cake",
      prank: "three dead roses",
      sketch: "Soprano, resting. Has every note read aloud to her.",
      confession: "Somebody had to inherit the roles. She is my finest pupil.",
    }
  }
}
