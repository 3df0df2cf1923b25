// What the tests share.
import json
import random { Rng }
import test_tabs { BoundingBox, BrowserTab, css, open_blank_tab }
import ./boot { Boot, Move }
import ./food { Nest }
import ./matchmaker
import ./pedigree { Id }
import ./playthrough { Diary }
import ./ribbon { Patch, all_patches }

// Opens the page on a saved game.
pub fn open_game(seed: Int, moves: List<Move> = [], has_touch: Bool = false) -> BrowserTab {
  tab = open_blank_tab()
  if has_touch { tab.add_touch_screen() }
  tab.store(:local, "boot", json.encode(Diary { seed, moves }))
  tab.visit("/")
  tab
}

pub fn is_inside(inner: BoundingBox, outer: BoundingBox) -> Bool {
  outer.x <= inner.x
    and outer.y <= inner.y
    and inner.x + inner.width <= outer.x + outer.width
    and inner.y + inner.height <= outer.y + outer.height
}

pub fn open_card(tab: BrowserTab, name: Str) { tab.click(css(".mouse[aria-label={name}]")) }

// Opens a mouse's card from "Their last spring".
pub fn pick_elder(tab: BrowserTab, name: Str) {
  tab.click(css(".elders [aria-label^='Last spring for {name},']"))
}

// The moves that the matchmaker would make in so many whole generations.
pub fn her_moves(seed: Int, generations: Int) -> List<Move> {
  var boot = Boot(seed), moves = List<Move>()
  for _ in 0..generations {
    record(edit boot, edit moves, :plan(matchmaker.suggested_nests(boot)))
    record(edit boot, edit moves, :welcome_litters)
    leavers = matchmaker.suggested_leavers(boot)
    record(edit boot, edit moves, :move_away(leavers, boot.at_stake(leavers)))
    record(edit boot, edit moves, :end_generation(boot.at_stake(boot.packing())))
  }

  moves
}

// The tickets' cases mostly start here, in the spring of generation 6, with 27 last chances.
pub fn sixth_spring() -> BrowserTab { open_game(1, her_moves(1, 5)) }

// Her way up to that spring, and then "Match for me".
pub fn matched_spring(seed: Int, generation: Int) -> BrowserTab {
  tab = open_game(seed, her_moves(seed, generation - 1))
  tab.click("Match for me")
  tab
}

// No founder has had a pup, so in this third spring all 198 patches are on their last chance.
pub const two_quiet_years: List<Move> = [
  :welcome_litters,
  :end_generation([]),
  :welcome_litters,
  :end_generation([]),
]

// A whole game by a player who chooses at random among fair moves. Unlike the matchmaker, this one
// matches cousins, serves cheese and suppers, and sends last carriers away, so families die out.
pub fn careless_moves(seed: Int) -> List<Move> {
  var boot = Boot(seed), moves = List<Move>(), rng = random.new(seed)
  while boot.season != :over {
    record(edit boot, edit moves, :plan(careless_nests(boot, edit rng)))
    record(edit boot, edit moves, :welcome_litters)
    for id in boot.packing() {
      resident = boot.resident(id) else panic("a mouse who's packing isn't at home")
      if boot.can_have_supper(resident) and rng.chance(0.5) {
        record(edit boot, edit moves, :serve_supper(id))
      }
    }

    while boot.beds_short() > 0 or rng.chance(0.2) {
      leavers = rng.sample(boot.staying(), min(rng.between(1, 2), boot.staying().size))
      record(edit boot, edit moves, :move_away(leavers, boot.at_stake(leavers)))
    }

    record(edit boot, edit moves, :end_generation(boot.at_stake(boot.packing())))
  }

  moves
}

fn careless_nests(boot: Boot, edit rng: Rng) -> List<Nest> {
  var nests = List<Nest>(), matches = matchmaker.ranking(boot)
  rng.shuffle(edit matches)
  budget = boot.pantry - rng.below(4)
  for found in matches {
    nest = Nest { pair: found.pair, pups: rng.between(1, 4), has_cheese: rng.chance(0.2) }
    more = nests + [nest]
    if boot.allows(more) and more.sum(planned => planned.cost()) <= budget { nests = more }
  }

  nests
}

// Each spring of a careless game, once its nests have been planned.
pub fn careless_springs(seed: Int) -> List<Boot> {
  var boot = Boot(seed), springs = List<Boot>()
  for move in careless_moves(seed) {
    if move is :welcome_litters { springs.push(boot) }
    boot.play(move)
  }

  springs
}

fn record(edit boot: Boot, edit moves: List<Move>, take move: Move) {
  boot.play(move)
  moves.push(move)
}

pub fn boot_after(seed: Int, moves: [Move]) -> Boot {
  var boot = Boot(seed)
  for move in moves { boot.play(move) }
  boot
}

// These two read the ribbons for themselves, so that they can judge what the page shows.
pub fn carriers(boot: Boot, patch: Patch) -> List<Id> {
  boot.residents.map(resident => resident.id).filter(id => {
    ribbon = boot.mouse(id).ribbon
    [ribbon.from_mother[patch.position], ribbon.from_father[patch.position]].has(patch.family)
  })
}

// How many patches the mouse has that no other mouse who's staying has.
pub fn gold_number(boot: Boot, id: Id) -> Int {
  all_patches().map(patch => carriers(boot, patch)).count(ids => {
    ids.has(id) and ids.all(other => other == id or boot.packing().has(other))
  })
}
