// The tenant in the attic, who exists only as far as the residents believe in them.
import ./board { Board }
import ./people { Resident, phantom_style, seafarer_style }
import ./style { Style, Trait }

// A resident believes in the tenant once they've blamed a note on the attic.
pub fn believers(board: Board) -> List<Resident> {
  Resident.all.filter(resident => board.notes.any(pinned => pinned.blamed_by(resident) == :tenant))
}

// Each strange habit in a note that's blamed on the attic starts a rumor.
pub fn rumors(board: Board) -> List<Text> {
  styles = board.notes
    .filter(pinned => pinned.readings.any(reading => reading.guess.suspect == :tenant))
    .map(pinned => pinned.note.style)
  traits_seen(styles, seafarer_style).map(feature => Text(seafarer_rumor(feature)))
    + traits_seen(styles, phantom_style).map(feature => Text(phantom_rumor(feature)))
}

fn traits_seen(styles: [Style], model: Style) -> List<Trait> {
  Trait.all.filter(feature => styles.any(style => style.shares(model, feature)))
}

table seafarer_rumor(feature: Trait) -> Str {
  :paper       => "Has a spouse in Valparaíso."
  :pen         => "Keeps a goose, for the quills."
  :greeting    => "Sleeps in a hammock."
  :phrasing    => "Lost a ship, and won't say where."
  :punctuation => "Has doubted everything since the shipwreck."
}

table phantom_rumor(feature: Trait) -> Str {
  :paper       => "Has been in mourning since 1911."
  :pen         => "Is why the newspapers arrive with holes in them."
  :greeting    => "May not be strictly alive."
  :phrasing    => "Is on speaking terms with the pigeons."
  :punctuation => "Was deafened by a bell tower."
}
