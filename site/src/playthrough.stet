// A game with the moves that led to it. Only the seed and the moves are saved, and they're played
// again when they're read, so a saved game can't hold anything that the rules wouldn't allow.
import json { Json }
import ./boot { Boot, Move }

pub type Playthrough { pub readonly boot: Boot, moves: List<Move> }

pub data Diary { seed: Int, moves: List<Move> }
pub Diary is Json

pub Playthrough is StandIn {
  fn stand_in(self) -> Diary { Diary { seed: @boot.seed, moves: @moves } }

  fn from_stand_in(take diary: Diary) -> Playthrough? {
    replay(diary.seed, diary.moves) catch _ { none }
  }
}

pub fn Playthrough.new(seed: Int) -> Playthrough { Playthrough { boot: Boot(seed), moves: [] } }

fn replay(seed: Int, moves: [Move]) -> Playthrough {
  var playthrough = Playthrough(seed)
  for move in moves { playthrough.play(move) }
  playthrough
}

pub fn Playthrough.play(edit self, move: Move) {
  @boot.play(move)

  // A plan replaces the one before it, so there's no need to keep both.
  if move is :plan(_) and @moves.last() is some(:plan(_)) { _ = @moves.pop() }
  @moves.push(move)
}

pub fn Playthrough.has_begun(self) -> Bool { not @moves.is_empty() }

// An autumn's choices can be taken back until it ends. Births can't, or luck could be tried twice.
pub fn Playthrough.can_undo(self) -> Bool {
  @moves.last() is some(:serve_supper(_) | :move_away(_, _))
}

pub fn Playthrough.undo(edit self) {
  if not @can_undo() { return }
  self = replay(@boot.seed, @moves[..@moves.size - 1]) catch _ { panic("a move failed on replay") }
}

// In autumn, the boot as it stood just before the pups were born.
pub fn Playthrough.last_spring(self) -> Boot? {
  if @boot.season != :autumn { return none }
  births = try @moves.find_last_where(move => move is :welcome_litters)
  var spring = Boot(@boot.seed)
  for move in @moves[..births] {
    spring.play(move) catch _ { panic("a move failed on replay") }
  }

  spring
}
