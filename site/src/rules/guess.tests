import ./people { phantom_style, your_style }

const pyms = Resident.pym.style()
const dexs = Resident.dex.style()

const memories: List<Memory> = [
  Memory { note: 0, style: pyms, blamed: :neighbor(:pym) },
  Memory { note: 1, style: dexs, blamed: :neighbor(:dex) },
]

test "a reader's pet trait counts double, and their blind spot not at all" {
  expect resemblance(:rao, your_style.borrowing(:paper, pyms), pyms) == 2
  expect resemblance(:rao, your_style.borrowing(:pen, pyms), pyms) == 1
  expect resemblance(:rao, your_style.borrowing(:phrasing, pyms), pyms) == 0
}

test "two readers can blame different people for one note" {
  mixed = pyms.borrowing(:pen, dexs).borrowing(:phrasing, dexs)
  expect guess(:dex, memories, mixed).suspect == :neighbor(:dex)
  expect guess(:rao, memories, mixed).suspect == :neighbor(:pym)
}

test "a tie goes to the later note" {
  // Dr. Rao gives two points for the paper, and two for the pen and the greeting together.
  tied = phantom_style.borrowing(:paper, pyms).borrowing(:pen, dexs).borrowing(:greeting, dexs)
  expect guess(:rao, memories, tied).suspect == :neighbor(:dex)
  expect guess(:rao, memories.reversed(), tied).suspect == :neighbor(:pym)
}

test "one point is too little to accuse anyone, and two are enough" {
  faint = phantom_style.borrowing(:pen, pyms)
  expect guess(:rao, memories, faint)
    == Guess { suspect: :tenant, closest: Likeness { memory: memories[0], score: 1 } }
  expect guess(:dex, memories, faint).suspect == :neighbor(:pym)
}

test "a reader who has seen nothing blames the attic" {
  expect guess(:pym, [], pyms) == Guess { suspect: :tenant, closest: none }
}
