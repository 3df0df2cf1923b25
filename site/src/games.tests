// The games that tests start from, as the moves that lead to them.
import random { Rng }
import ./boot { Boot, Move }
import ./family { Family }
import ./food { LitterSize, Nest }
import ./matchmaker
import ./pedigree { Id, Pair }

// The founders' ids. The first pup's is 11.
pub const poppy = Int(Family.poppy)
pub const rowan = Int(Family.rowan)
pub const primrose = Int(Family.primrose)
pub const fern = Int(Family.fern)
pub const yew = Int(Family.yew)
pub const teasel = Int(Family.teasel)
pub const bluebell = Int(Family.bluebell)
pub const sloe = Int(Family.sloe)
pub const violet = Int(Family.violet)
pub const clover = Int(Family.clover)
pub const burdock = Int(Family.burdock)

pub fn nest_of(mother: Id, father: Id, pups: LitterSize, has_cheese: Bool = false) -> Nest {
  Nest { pair: Pair { mother, father }, pups, has_cheese }
}

// A generation that ends without a warning, and with nothing done but what has been planned.
pub const quiet_year: List<Move> = [:welcome_litters, :end_generation([])]

// No founder has had a pup, so in this third spring all 198 patches are on their last chance.
pub const two_quiet_years: List<Move> = quiet_year + quiet_year

// That spring is skipped too, and all eleven founders are retiring.
pub const childless_autumn: List<Move> = two_quiet_years + [Move.welcome_litters]

// A point in a game. The number is the generation, as the page shows it.
pub type Stop =
  | spring(Int)          // No nest has been planned.
  | matched_spring(Int)  // The nests are planned, and the pups come next.
  | autumn(Int)          // The pups have just come.
  | settled_autumn(Int)  // Everyone has a bed, and the generation ends next.
  | end

// Each generation of these games has one plan, one welcome and one end.
fn moves_until(moves: [Move], stop: Stop) -> List<Move> {
  count = match stop {
    :spring(generation) => position_in(moves, generation, move => move is :plan(_))
    :matched_spring(generation) => position_in(moves, generation, move => move is :welcome_litters)
    :autumn(generation) => position_in(moves, generation, move => move is :welcome_litters) + 1
    :settled_autumn(generation) =>
      position_in(moves, generation, move => move is :end_generation(_))
    :end => moves.size
  }

  moves[..count]
}

fn position_in(moves: [Move], generation: Int, is_wanted: fn(Move) -> Bool) -> Int {
  List.filled_by(moves.size, at => at).filter(at => is_wanted(moves[at]))[generation - 1]
}

// A game in which the matchmaker makes every choice.
pub fn her_moves(seed: Int, stop: Stop) -> List<Move> {
  generations = match stop {
    :spring(last) | :matched_spring(last) | :autumn(last) | :settled_autumn(last) => last
    :end => 20
  }

  var boot = Boot(seed), moves = List<Move>()
  for _ in 0..generations {
    record(edit boot, edit moves, :plan(matchmaker.suggested_nests(boot)))
    record(edit boot, edit moves, :welcome_litters)
    leavers = matchmaker.suggested_leavers(boot)
    record(edit boot, edit moves, :move_away(leavers, boot.at_stake(leavers)))
    record(edit boot, edit moves, :end_generation(boot.at_stake(boot.retiring())))
  }

  moves_until(moves, stop)
}

// A game by a player who chooses at random among fair moves. Unlike the matchmaker, this one
// matches cousins, serves cheese and suppers, and sends last carriers away, so families die out.
pub fn careless_moves(seed: Int, stop: Stop = :end) -> List<Move> {
  var boot = Boot(seed), moves = List<Move>(), rng = random.new(seed)
  while boot.season != :over {
    record(edit boot, edit moves, :plan(careless_nests(boot, edit rng)))
    record(edit boot, edit moves, :welcome_litters)
    for id in boot.retiring() {
      resident = boot.resident(id) else panic("a mouse who's retiring isn't at home")
      if boot.can_have_supper(resident) and rng.chance(0.5) {
        record(edit boot, edit moves, :serve_supper(id))
      }
    }

    while boot.beds_short() > 0 or rng.chance(0.2) {
      leavers = rng.sample(boot.staying(), min(rng.between(1, 2), boot.staying().size))
      record(edit boot, edit moves, :move_away(leavers, boot.at_stake(leavers)))
    }

    record(edit boot, edit moves, :end_generation(boot.at_stake(boot.retiring())))
  }

  moves_until(moves, stop)
}

fn careless_nests(boot: Boot, edit rng: Rng) -> List<Nest> {
  var nests = List<Nest>(), matches = matchmaker.ranking(boot)
  rng.shuffle(edit matches)
  budget = boot.pantry - rng.below(4)
  for found in matches {
    nest = Nest { pair: found.pair, pups: rng.between(1, 4), has_cheese: rng.chance(0.2) }
    more = nests + [nest]
    if boot.allows(more) and more.sum(planned => planned.cost()) <= budget { nests = more }
  }

  nests
}

// Each spring of a careless game, once its nests have been planned.
pub fn careless_springs(seed: Int) -> List<Boot> {
  var boot = Boot(seed), springs = List<Boot>()
  for move in careless_moves(seed) {
    if move is :welcome_litters { springs.push(boot) }
    boot.play(move)
  }

  springs
}

fn record(edit boot: Boot, edit moves: List<Move>, take move: Move) {
  boot.play(move)
  moves.push(move)
}

pub fn boot_after(seed: Int, moves: [Move]) -> Boot {
  var boot = Boot(seed)
  for move in moves { boot.play(move) }
  boot
}

pub fn mouse_named(boot: Boot, name: Str) -> Id {
  boot.staying().first_where(id => boot.mouse(id).name == name) else panic("{name} isn't staying")
}
