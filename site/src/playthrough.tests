import ./matchmaker

fn first_autumn() -> Playthrough {
  var playthrough = Playthrough(7)
  nests = matchmaker.suggested_nests(playthrough.boot)
  playthrough.play(:plan(nests[..1]))
  playthrough.play(:plan(nests))
  playthrough.play(:welcome_litters)
  playthrough
}

test "a saved game comes back as it was" {
  var playthrough = first_autumn()
  playthrough.play(:move_away([12], []))
  expect playthrough.moves.size == 3
  expect json.try_decode<Playthrough>(json.encode(playthrough)) == playthrough
}

test "a saved game that breaks the rules isn't read" {
  expect json.try_decode<Playthrough>(json.encode(Diary { seed: 7, moves: [:welcome_litters] }))
    is not none
  moves: List<Move> = [:welcome_litters, :move_away([0], [])]
  expect json.try_decode<Playthrough>(json.encode(Diary { seed: 7, moves })) is none
}

test "undo brings a mouse back, and stops at the births" {
  var playthrough = first_autumn()
  playthrough.play(:move_away([12], []))
  playthrough.undo()
  expect playthrough == first_autumn() and not playthrough.can_undo()
  playthrough.undo()
  expect playthrough == first_autumn()
}

test "no seed and no moves can make reading a saved game panic" (diary: Diary) {
  var playthrough = Playthrough(diary.seed)
  for move in diary.moves {
    playthrough.play(move) catch _ { continue }
  }

  expect json.try_decode<Playthrough>(json.encode(playthrough)) == playthrough
}
