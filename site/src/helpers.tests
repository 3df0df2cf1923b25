// What the page tests share.
import json
import test_tabs { BrowserTab, open_blank_tab }
import ./boot { Boot, Move }
import ./matchmaker
import ./playthrough { Diary }

// Opens the page on a saved game.
pub fn open_game(seed: Int, moves: List<Move> = []) -> BrowserTab {
  tab = open_blank_tab()
  tab.store(:local, "boot", json.encode(Diary { seed, moves }))
  tab.visit("/")
  tab
}

// The moves that the matchmaker would make in so many whole generations.
pub fn her_moves(seed: Int, generations: Int) -> List<Move> {
  var boot = Boot(seed), moves = List<Move>()
  for _ in 0..generations {
    record(edit boot, edit moves, :plan(matchmaker.suggested_nests(boot)))
    record(edit boot, edit moves, :welcome_litters)
    leavers = matchmaker.suggested_leavers(boot)
    record(edit boot, edit moves, :move_away(leavers, boot.at_stake(leavers)))
    record(edit boot, edit moves, :end_generation(boot.at_stake(boot.packing())))
  }

  moves
}

fn record(edit boot: Boot, edit moves: List<Move>, take move: Move) {
  boot.play(move)
  moves.push(move)
}

pub fn boot_after(seed: Int, moves: [Move]) -> Boot {
  var boot = Boot(seed)
  for move in moves { boot.play(move) }
  boot
}
