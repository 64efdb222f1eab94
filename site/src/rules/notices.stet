// The signed notes from before the kettle, which teach everyone how everyone else writes.
import ./board { Note, Words }
import ./people { Person, Resident, your_style }
import ./style { Style }

pub const notices: List<Note> = [
  residents_notice(:grimsby, "the bins go out on Tuesday", "the lids go on the bins"),
  residents_notice(:pym, "somebody has had my fern", "it likes a little sun"),
  signed(:you, your_style, "I have just moved into Flat 3", "I am very quiet"),
  residents_notice(:dex, "the bike in the hall is art", "it is not for sale"),
  residents_notice(:rao, "I work nights", "I will not look at your rash"),
  residents_notice(:valeska, "I have retired from the stage", "I sign no autographs"),
]

fn residents_notice(resident: Resident, first: Str, second: Str) -> Note {
  signed(:neighbor(resident), resident.style(), first, second)
}

fn signed(name: Person, style: Style, first: Str, second: Str) -> Note {
  Note { night: 0, landing: :lobby, style, words: Words { first, second }, signature: name }
}
