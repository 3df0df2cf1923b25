// The parts of the picture that aren't mice. Their colors, which follow the season, are in
// scenery.css.
import ./family { Family }
import ./game
import ./seating { bed_height, bed_width }

const leather = "M 60 52 H 352 C 346 150 346 260 356 330 Q 364 378 420 378 H 630 C 730 378 778 450 780 560 V 652 H 56 C 40 560 52 470 60 400 C 66 280 66 160 60 52 Z"
const hollow = "M 96 80 H 316 Q 328 80 328 92 V 350 Q 332 406 400 406 H 630 C 716 406 752 470 754 560 V 636 H 84 V 92 Q 84 80 96 80 Z"

pub view Scenery() {
  <svg
    class="scenery {game.boot.season.name}"
    viewBox="0 0 {seating.picture_width} {seating.picture_height}"
    aria-hidden="true"
  >
    <Meadow/>
    <Bunting/>
    <Leather/>
    for i, bed in seating.beds key i { <Bed x={bed.x} y={bed.y}/> }
    <CrumbHeap count={game.boot.spare_crumbs()}/>
    <Grass/>
  </svg>
}

view Meadow() {
  <rect class="sky" width="800" height="720"/>
  <circle class="sun" cx="716" cy="168" r="54"/>
  <path class="cloud" d="M 420 168 a 18 18 0 0 1 22 -26 a 26 26 0 0 1 50 2 a 15 15 0 0 1 14 24 Z"/>
  <path class="far-hill" d="M 0 250 Q 200 190 400 214 T 800 204 V 720 H 0 Z"/>
  <path class="near-hill" d="M 0 320 Q 300 350 520 296 T 800 300 V 720 H 0 Z"/>
  for x in [430, 505, 596, 668, 752] {
    <g class="daisy" transform="translate({x} {262 + x % 7 * 13})">
      <path class="stalk" d="M 0 0 q 3 12 0 24"/>
      <circle class="petals" r="5"/>
      <circle class="pollen" r="2.6"/>
    </g>
  }
  <path class="ground" d="M 0 668 Q 400 650 800 668 V 720 H 0 Z"/>
}

// There's a pennant for each family, which fades when nothing of that family is left.
view Bunting() {
  <path class="pole" d="M 790 22 Q 780 300 794 668"/>
  <path class="string" d="M 356 34 Q 573 74 790 26"/>
  for at, family in Family.all key at {
    along = (F64(at) + 1.0) / 12.0
    y = 34.0 + 80.0 * along - 88.0 * along * along
    <g transform="translate({356.0 + 434.0 * along} {y}) rotate({10.0 - 22.0 * along})">
      <path
        class="pennant"
        class.faded={game.quilt.patches_kept_of(family) == 0}
        fill={family.color}
        style.animation-delay="{at * -370}ms"
        d="M -14 0 H 14 L 0 30 Z"
      />
    </g>
  }
}

view Leather() {
  <path class="strap" d="M 76 40 C 30 -8 6 50 58 96"/>
  <path class="leather" d={leather}/>
  <path
    class="seam"
    d="M 72 76 C 76 280 62 480 69 640 M 420 392 H 630 C 722 392 765 460 767 560 V 640"
  />
  <path class="hollow" d={hollow}/>
  <rect class="cuff" x="46" y="24" width="320" height="46" rx="16"/>
  <path class="seam" d="M 62 36 H 350 M 62 58 H 350"/>
  for y in 100..350 by 44 {
    <path class="lace" d="M 339 {y} q 26 4 14 26"/>
    <circle class="eyelet" cx="339" cy={y} r="5"/>
  }
  <path
    class="sole"
    d="M 46 642 H 778 Q 794 642 790 660 Q 786 680 756 680 H 380 Q 300 680 250 668 V 694 H 58 Q 44 694 46 642 Z"
  />
  <path class="seam" d="M 62 654 H 776"/>
}

// A bed is a matchbox with a pillow in it.
view Bed(x: F64, y: F64) {
  <g class="bed" transform="translate({x} {y})">
    <path
      class="alcove"
      d="M 5 {bed_height - 4.0} V 40 Q 5 4 {bed_width / 2.0} 4 T {bed_width - 5.0} 40 V {bed_height - 4.0} Z"
    />
    <rect class="pillow" x="28" y="46" width="58" height="30" rx="12"/>
    <rect class="matchbox" x="4" y="66" width={bed_width - 8.0} height="41" rx="4"/>
  </g>
}

// The crumbs are kept in the toe, in rows of three.
view CrumbHeap(count: Int) {
  for at in 0..min(count, 24) {
    (row, column) = (at / 3, at % 3)
    <path
      class="crumb"
      transform="translate({680 + column * 23 + row % 2 * 7} {624 - row * 16}) rotate({at * 67})"
      d="M -9 -5 L -1 -10 L 9 -5 L 10 4 L 1 9 L -8 6 Z"
    />
  }
}

view Grass() {
  for x in 14..800 by 59 {
    <path
      class="tuft"
      transform="translate({x} {704 + x % 5 * 3})"
      d="M 0 0 q -2 -12 -9 -17 M 0 0 q 0 -14 3 -24 M 0 0 q 4 -9 12 -12"
    />
  }
}
