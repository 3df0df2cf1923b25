// What the page tests share.
import json
import test_tabs { BrowserTab, open_blank_tab }
import ./boot { Move }
import ./playthrough { Diary }

// Opens the page on a saved game.
pub fn open_game(seed: Int, moves: List<Move> = []) -> BrowserTab {
  tab = open_blank_tab()
  tab.store(:local, "boot", json.encode(Diary { seed, moves }))
  tab.visit("/")
  tab
}
