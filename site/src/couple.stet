// A pair of mice, as the rows of the nests, the matchmaker's list and the places show them.
import ./figures { Face, name_of }
import ./game
import ./pedigree { Pair }
import ./wording

pub view Couple(pair: Pair, has_cheese: Bool = false, children: view()) {
  live kinship = game.boot.pedigree.kinship(pair.mother, pair.father)
  live frailty = game.boot.frailty(pair, has_cheese)

  <span class="faces"><Face id={pair.mother}/><Face id={pair.father}/></span>
  <div class="words">
    <strong>{couple_name(pair)}</strong>
    <small>
      "Kinship {wording.kinship(@kinship)} · "
      <span class.danger={@frailty >= 40}>"{@frailty}% frail"</span>
    </small>
    children()
  </div>
}

pub fn couple_name(pair: Pair) -> Text { "{name_of(pair.mother)} & {name_of(pair.father)}" }
