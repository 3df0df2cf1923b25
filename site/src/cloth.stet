// The drawing of the quilt, with a row for each family and a column for each position.
import extra/zoomable { Zoom }
import ./family { Family }
import ./figures { fur_of, name_of }
import ./pedigree { Id }
import ./quilt { Quilt, Square }
import ./ribbon { Patch, Position, chromosome_size, position_label, stretch_count }

const side = 54
const left = 104
const top = 44
const sash = 10
const width = left + stretch_count * side + 2 * sash + 26
const height = top + Family.all.size * side + 26

fn column_x(position: Position) -> Int {
  left + position * side + position / chromosome_size * sash
}

fn row_y(family: Family) -> Int { top + Int(family) * side }

// The nearest view at the same scale that has all of the patch in it, and its outline. The frame
// has to be just the size of the cloth.
pub fn panned_to(patch: Patch, zoom: Zoom) -> Zoom {
  Zoom.new(
    scale: zoom.scale,
    x: middle_showing(column_x(patch.position), width, zoom.x, zoom.scale),
    y: middle_showing(row_y(patch.family), height, zoom.y, zoom.scale),
  )
}

// Along one side of the cloth. `middle` and the result are shares of that side's length.
fn middle_showing(start: Int, length: Int, middle: F64, scale: F64) -> F64 {
  center = F64(start + side / 2) / F64(length)
  slack = 0.5 / scale - F64(side / 2 + sash) / F64(length)
  middle.clamp(center - slack, center + slack)
}

test "a quilt that isn't zoomed never moves" (patch: Patch) {
  expect panned_to(patch, Zoom.new()) == Zoom.new()
}

// `on.choose` hears of a click on a patch, and `on.step` of an arrow key that leads to one.
pub view Cloth(quilt: Quilt, chosen: Patch?, on.choose: Patch, on.step: Patch) {
  <svg
    class="cloth"
    viewBox="0 0 {width} {height}"
    role="application"
    aria-label="The quilt. The arrow keys go from patch to patch."
    tabindex="0"
    on.keydown={
      patch = step(chosen, event.key) else return
      event.prevent_default()
      event.stop_propagation()
      on.step(patch)
    }
  >
    <Fabrics/>
    <rect class="binding" width={width} height={height} rx="18"/>
    <rect class="linen" x="13" y="13" width={width - 26} height={height - 26} rx="8"/>
    <rect class="binding-stitch" x="6.5" y="6.5" width={width - 13} height={height - 13} rx="13"/>
    for position in 0..stretch_count {
      <text class="column" x={column_x(position) + side / 2} y={top - 9}>
        {position_label(position)}
      </text>
    }
    for family in Family.all {
      <g class="family" transform="translate({left - 10} {row_y(family)})">
        <text y="26">{family.label}</text>
        <text class="kept" y="42">"{quilt.patches_kept_of(family)} of {stretch_count}"</text>
      </g>
    }
    for square in quilt.squares {
      <Block square={square} on.click={on.choose(square.patch)}/>
    }
    if chosen is some(patch) {
      <rect
        class="chosen"
        x={column_x(patch.position)}
        y={row_y(patch.family)}
        width={side}
        height={side}
        rx="4"
      />
    }
  </svg>
}

// The patch that an arrow key leads to. The first press goes to the top left corner.
fn step(from: Patch?, key: Str) -> Patch? {
  (across, down) = match key {
    "ArrowLeft" => (-1, 0)
    "ArrowRight" => (1, 0)
    "ArrowUp" => (0, -1)
    "ArrowDown" => (0, 1)
    else => return none
  }

  patch = from else return Patch { family: Family.all[0], position: 0 }
  Patch {
    family: Family.all[(Int(patch.family) + down).clamp(0, Family.all.size - 1)],
    position: (patch.position + across).clamp(0, stretch_count - 1),
  }
}

view Block(square: Square, ...g) {
  live patch = square.patch
  live turns = [[0, 1], [3, 2]][Int(@patch.family) % 2][@patch.position % 2]

  <g
    ...
    class="block"
    role="presentation"
    class.lost={not square.survives()}
    class.slipping={square.fate is :slipping(_)}
    data-patch={@patch.label()}
    transform="translate({column_x(@patch.position)} {row_y(@patch.family)})"
  >
    <rect class="bare" x="3" y="3" width="48" height="48" rx="3" stroke={@patch.family.color}/>
    <g class="fabric" style.animation-delay="{(@patch.position + Int(@patch.family)) * 45}ms">
      <rect width={side} height={side} fill={@patch.family.color}/>
      <rect width={side} height={side} fill="url(#print-{Int(@patch.family)})"/>
      // Each block's pale half is turned, so that four of them make a diamond.
      <path class="pale" d="M 0 0 H 54 L 0 54 Z" transform="rotate({@turns * 90} 27 27)"/>
      <rect class="stitch" x="3.5" y="3.5" width="47" height="47"/>
    </g>
    match square.fate {
      :shared(ids) => <Count count={ids.size}/>
      :last(id) => <Carrier id={id}/>
      :slipping(ids) => if ids is [id] { <Carrier id={id}/> } else { <Count count={ids.size}/> }
      :lost(departure) => <Name id={departure.id} y={31}/>
    }
  </g>
}

view Count(count: Int) {
  <circle class="count" cx="27" cy="27" r="9.5"/>
  <text class="number" x="27" y="31.2">"{count}"</text>
}

view Carrier(id: Id) {
  <use href="#little-head" x="27" y="22" fill={fur_of(id)}/>
  <rect class="tape" x="2" y="34" width="50" height="15" rx="2"/>
  <Name id={id} y={46}/>
}

// A long name is squeezed to fit.
view Name(id: Id, y: Int) {
  live name = name_of(id)

  <text
    class="carrier"
    x="27"
    y={y}
    textLength={if @name.size > 6 { "45" } else { none }}
    lengthAdjust="spacingAndGlyphs"
  >
    {@name}
  </text>
}

// Each family's fabric has its own print, so that the rows differ in more than their color.
table print_of(family: Family) -> Str {
  :poppy    => "M 3 2 a 1 1 0 1 0 0.1 0 M 9 8 a 1 1 0 1 0 0.1 0"
  :rowan    => "M 0 12 L 12 0"
  :primrose => "M 6 3 v 6 M 3 6 h 6"
  :fern     => "M 2 8 L 6 4 L 10 8"
  :yew      => "M 6 0 v 12"
  :teasel   => "M 0 6 q 3 -4 6 0 t 6 0"
  :bluebell => "M 0 6 h 12 M 6 0 v 12"
  :sloe     => "M 4 4 l 4 4 M 8 4 l -4 4"
  :violet   => "M 6 2 L 10 6 L 6 10 L 2 6 Z"
  :clover   => "M 6 3.5 a 2.5 2.5 0 1 0 0.1 0"
  :burdock  => "M 0 6 h 12"
}

view Fabrics() {
  <defs>
    for family in Family.all {
      <pattern id="print-{Int(family)}" width="12" height="12" patternUnits="userSpaceOnUse">
        <path class="print" d={print_of(family)}/>
      </pattern>
    }
    <g id="little-head" stroke="#3a2a20" stroke-width="0.9">
      for x in [-9, 9] {
        <circle cx={x} cy="-7" r="6.2"/>
        <circle cx={x} cy="-7" r="3.6" fill="#f2b5b0" stroke="none"/>
      }
      <path d="M -10 0 C -10 -11.5 10 -11.5 10 0 C 10 5.5 4 10 0 10 C -4 10 -10 5.5 -10 0 Z"/>
      <path d="M -4 0.5 h 0.1 M 4 0.5 h 0.1" stroke-width="2.8" stroke-linecap="round"/>
      <circle cy="6" r="1.7" fill="#d9707a" stroke="none"/>
    </g>
  </defs>
}
