// The small drawings that are used all over the page: mice and their ribbons.
import ./family { Family }
import ./game
import ./pedigree { Id }
import ./ribbon { Patch, Position, Ribbon, chromosome_size, position_label, stretch_count }

const furs: List<Literal> = [
  "#b9946f", "#a9a29b", "#d9c3a0", "#94765c", "#efe6d8", "#c98f5f", "#867f7c",
]

pub fn fur_of(id: Id) -> Literal { furs[id % furs.size] }

pub fn name_of(id: Id) -> Text { game.boot.mouse(id).name }

// A mouse's head, centered on the origin. A doe wears a bow and a buck wears a bow tie, in the
// color that the ribbon has most of. A frail mouse's ears droop.
pub view Head(id: Id) {
  live mouse = game.boot.mouse(id)
  live color = main_family(@mouse.ribbon).color
  live ear_y = if @mouse.is_frail { -1 } else { -15 }
  live ear_x = if @mouse.is_frail { 23 } else { 19 }

  <g class="head" fill={fur_of(id)}>
    for side in [-1, 1] {
      <circle class="fur" cx={side * @ear_x} cy={@ear_y} r="13"/>
      <circle class="pink" cx={side * @ear_x} cy={@ear_y} r="8"/>
    }
    <path class="fur" d="M -20 0 C -20 -23 20 -23 20 0 C 20 11 8 20 0 20 C -8 20 -20 11 -20 0 Z"/>
    <path class="whiskers" d="M -6 12 l -19 -3 M -6 14 l -18 4 M 6 12 l 19 -3 M 6 14 l 18 4"/>
    <g class="eyes">
      <ellipse cx="-8" cy="1" rx="2.4" ry="3"/>
      <ellipse cx="8" cy="1" rx="2.4" ry="3"/>
    </g>
    <ellipse class="nose" cy="12" rx="3.6" ry="2.8"/>
    <path
      class="bow"
      fill={@color}
      d="M 0 0 L -9 -5.5 V 5.5 Z M 0 0 L 9 -5.5 V 5.5 Z"
      transform={
        if @mouse.sex == :doe {
          "translate(9 -17) rotate(22)"
        } else {
          "translate(0 23) scale(0.9)"
        }
      }
    />
  </g>
}

fn main_family(ribbon: Ribbon) -> Family {
  stretches = ribbon.from_mother + ribbon.from_father
  stretches.max_by(family => stretches.count(other => other == family)) else stretches[0]
}

pub view Face(id: Id) {
  <svg class="face" viewBox="-38 -32 76 64" aria-hidden="true"><Head id={id}/></svg>
}

// The mother's strand is above the father's. The patches in `marked` get a dot. If there's a
// `gift`, the stretches that don't match it are faded.
pub view Strands(ribbon: Ribbon, marked: [Patch] = [], gift: [Family] = []) {
  <svg class="ribbon" viewBox="0 0 194 34" preserveAspectRatio="none" aria-hidden="true">
    <rect class="backing" width="194" height="34" rx="4"/>
    for row, strand in [ribbon.from_mother, ribbon.from_father] key row {
      for position, family in strand key position {
        x = stretch_x(position)
        y = 3 + row * 15
        <rect
          class="stretch"
          class.faded={gift.get(position) is some(given) and given != family}
          class.shaded={game.spotlight is some(lit) and lit != family}
          x={x}
          y={y}
          width="10"
          height="13"
          fill={family.color}
        />
        if marked.has(Patch { family, position }) {
          <circle class="mark" cx={x + 5} cy={F64(y) + 6.5} r="2.6"/>
        }
      }
    }
  </svg>
}

// There's a gap between one chromosome and the next.
pub fn stretch_x(position: Position) -> Int { 3 + position * 10 + position / chromosome_size * 4 }

// Patches by name, on a line for each family. `note` says what else there is to say of a family.
pub view PatchList(patches: [Patch], note: view(Family) = view(_) {}) {
  <ul class="patch-list">
    for family in Family.all if patches.any(patch => patch.family == family) {
      positions = patches.filter(patch => patch.family == family).map(patch => patch.position)
      <li>
        <Swatch family={family}/>
        <span>
          <b>"{family.label} "</b>
          if positions.size == stretch_count {
            "from end to end"
          } else {
            {positions.map(position_label).join(", ")}
          }
          note(family)
        </span>
      </li>
    }
  </ul>
}

pub view Swatch(family: Family) {
  <i class="swatch" style.background-color={family.color}></i>
}
