import ./family { Family }
import ./forecast { Outcome }
import ./games { careless_moves }
import ./matchmaker
import ./odds
import ./plain { carriers }
import ./ribbon { all_patches, patches_of }

fn first_autumn() -> Playthrough {
  var playthrough = Playthrough(7)
  nests = matchmaker.suggested_nests(playthrough.boot)
  playthrough.play(:plan(nests[..1]))
  playthrough.play(:plan(nests))
  playthrough.play(:welcome_litters)
  playthrough
}

test "a saved game comes back as it was" {
  var playthrough = first_autumn()
  playthrough.play(:move_away([12], []))
  expect playthrough.moves.size == 3
  expect json.try_decode<Playthrough>(json.encode(playthrough)) == playthrough
}

test "a saved game that breaks the rules isn't read" {
  expect json.try_decode<Playthrough>(json.encode(Diary { seed: 7, moves: [:welcome_litters] }))
    is not none
  moves: List<Move> = [:welcome_litters, :move_away([0], [])]
  expect json.try_decode<Playthrough>(json.encode(Diary { seed: 7, moves })) is none
}

test "undo brings a mouse back, and stops at the births" {
  var playthrough = first_autumn()
  playthrough.play(:move_away([12], []))
  playthrough.undo()
  expect playthrough == first_autumn() and not playthrough.can_undo()
  playthrough.undo()
  expect playthrough == first_autumn()
}

test "no seed and no moves can make reading a saved game panic" (diary: Diary) {
  var playthrough = Playthrough(diary.seed)
  for move in diary.moves {
    playthrough.play(move) catch _ { continue }
  }

  expect json.try_decode<Playthrough>(json.encode(playthrough)) == playthrough
}

// The page as it was first built saved this game. If this test fails, players' saved games have
// changed too, so mend the rules and leave the file as it is.
const old_save: [u8] = embed "samples/saved_game.json"

test "a game that was saved long ago still ends with the same mice and the same quilt" {
  text = old_save.utf8() else panic("the sample isn't text")
  boot = (json.try_decode<Playthrough>(text) else panic("the saved game can't be read")).boot
  expect boot.season == :over and boot.generation == 20 and boot.pantry == 0
  expect boot.staying().map(id => boot.mouse(id).name).join(" ")
    == "Effie Eddie Freda Felix Gilly Gorse Ivor Iris Jory June Kelp"
  expect boot.pedigree.mice.size == 122 and boot.pedigree.mice.count(mouse => mouse.is_frail) == 47
  expect Family.all.map(family => patches_of(family).count(patch => boot.is_alive(patch)))
    == [13, 1, 0, 3, 3, 10, 4, 5, 0, 4, 4]
}

test "anywhere in a game, a save comes back, and undo takes back just an autumn's last choice" (
  seed: u16,
  stop: u8,
) {
  moves = careless_moves(seed)
  last = stop % moves.size
  before = replay(seed, moves[..last])
  var after = copy before
  after.play(moves[last])
  expect json.try_decode<Playthrough>(json.encode(after)) == after

  is_choice = before.boot.season == :autumn and after.boot.season == :autumn
  var undone = copy after
  undone.undo()
  expect after.can_undo() == is_choice and undone == if is_choice { before } else { after }
}

test "all through each autumn of the old save, the outcome is that of its own spring" {
  text = old_save.utf8() else panic("the sample isn't text")
  diary = json.try_decode<Diary>(text) else panic("the saved game can't be read")
  var playthrough = Playthrough(diary.seed), spring = Boot(diary.seed), counts = Set<Int>()
  for move in diary.moves {
    if move is :welcome_litters { spring = playthrough.boot }
    playthrough.play(move)
    is_autumn = playthrough.boot.season == :autumn
    expect playthrough.last_spring() == if is_autumn { spring } else { none }
    if not is_autumn { continue }

    lasting = spring.residents.filter(resident => resident.last_generation > spring.generation)
    at_risk = all_patches().filter(patch => {
      ids = carriers(spring, patch)
      not ids.is_empty() and not lasting.any(resident => ids.has(resident.id))
    })

    pups = playthrough.boot.pedigree.mice.filter(mouse => mouse.born == spring.generation)
    outcome = Outcome {
      last_chances: at_risk.size,
      saved: at_risk.count(patch => pups.any(pup => pup.ribbon.carries(patch))),
      expected: at_risk.sum(patch => odds.of_patch(spring.pedigree.mice, spring.nests, patch)),
    }

    expect forecast.outcome(spring, playthrough.boot)
      == if at_risk.is_empty() { none } else { outcome }
    counts.add(at_risk.size)
  }

  expect counts.has(0) and counts.size > 5
}
