// A chart of the patches that the player kept, beside those that the matchmaker would have.
import ./boot { generation_count }

fn x_of(generation: Int) -> Int { 40 + generation * 22 }

fn y_of(patches: Int) -> Int { 310 - patches * 3 / 2 }

fn points(counts: [Int]) -> Text {
  List.filled_by(counts.size, at => "{x_of(at)},{y_of(counts[at])}").join(" ")
}

pub view Chart(yours: [Int], hers: [Int]) {
  live your_end = yours[generation_count]
  live her_end = hers[generation_count]

  // The higher line's label is nudged up and the other's down, so that they never overlap.
  live nudge = if @your_end >= @her_end { -8 } else { 8 }

  <svg
    class="chart"
    viewBox="0 0 590 340"
    role="img"
    aria-label="You kept {@your_end} patches, and the matchmaker {@her_end}."
  >
    for patches in 0..=200 by 50 {
      <path class="grid" d="M {x_of(0)} {y_of(patches)} H {x_of(generation_count)}"/>
      <text class="count" x={x_of(0) - 8} y={y_of(patches) + 4}>"{patches}"</text>
    }
    for generation in 0..=generation_count by 5 {
      <text class="generation" x={x_of(generation)} y="332">"{generation}"</text>
    }
    <Line class="hers" counts={hers} label="Matchmaker" nudge={-@nudge}/>
    <Line class="yours" counts={yours} label="You" nudge={@nudge}/>
  </svg>
}

view Line(counts: [Int], label: Str, nudge: Int, ...g) {
  live end = counts[generation_count]

  <g ...>
    <polyline points={points(counts)}/>
    <circle cx={x_of(generation_count)} cy={y_of(@end)} r="4"/>
    <text x={x_of(generation_count) + 9} y={y_of(@end) + 4 + nudge}>"{label} {@end}"</text>
  </g>
}
