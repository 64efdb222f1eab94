// How the page speaks of each resident.
import ../rules/people { Resident }

pub data Character {
  they: Text,
  their: Text,
  cake: Text,
  prank: Text,
  // What they say as they eat a cake that an enemy would have had.
  mouthful: Text,
  sketch: Text,
  confession: Text,
}

pub fn character(resident: Resident) -> Character {
  match resident {
    :grimsby => Character {
      they: "he",
      their: "his",
      cake: "a regulation fruitcake",
      prank: "a traffic cone",
      mouthful: "The recipient is not in good standing. I have disposed of it internally.",
      sketch: "Retired proofreader. Chairs the Association, and is most of it.",
      confession: "I have written to myself about it repeatedly.",
    }
    :pym => Character {
      they: "she",
      their: "her",
      cake: "a Victoria sponge",
      prank: "Gerald the gnome",
      mouthful: "It would only be wasted on them. Gerald had the jam.",
      sketch: "Has lived here since the war, and won't say which. Minds manners.",
      confession: "It was Harold's, dears. It's the only one who still sings to me.",
    }
    :dex => Character {
      they: "they",
      their: "their",
      cake: "an experimental brownie",
      prank: "a ripe bin bag",
      mouthful: "For them? Nah. This is a performance piece now.",
      sketch: "Art student, year seven. Skips to the middle of everything.",
      confession: "It's my degree show. You have all been part of it.",
    }
    :rao => Character {
      they: "she",
      their: "her",
      cake: "a carrot cake",
      prank: "an armed alarm clock",
      mouthful: "Contraindicated in this patient. I took the full dose myself.",
      sketch: "Works nights. Reads the label on the packet, never the prose.",
      confession: "You were the control group. I'm so sorry.",
    }
    :valeska => Character {
      they: "she",
      their: "her",
      cake: "a red velvet cake",
      prank: "three dead roses",
      mouthful: "Feed my nemesis? I devoured it on the stairs, weeping!",
      sketch: "Soprano, resting. Has every note read aloud to her.",
      confession: "Somebody had to inherit the roles. She is my finest pupil.",
    }
  }
}
