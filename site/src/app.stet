// Eleven Families in a Boot: a game of matchmaking among the last mice of their kind.
import widgets/dialog
import widgets/toasts
import widgets/tooltips
import ./autumn { Autumn, WhoStays }
import ./boot { warnings_in }
import ./card { Card }
import ./finale { Finale }
import ./forecast { Forecast }
import ./game
import ./masthead { FamilyTapes, Masthead }
import ./patchwork { Patchwork }
import ./playthrough { Playthrough }
import ./scene { Scene }
import ./spring { Matchmaking, Spring }
import ./warning { Warning }

// The boot loses no patch unless the move names it. The page plays a move that names any only from
// the warning's dialog, and then it's the very farewell that was waiting there.
claim before game.play(move) {
  warnings_in(move).is_empty()
    or any game.take_warning() returned some(farewell) { move == farewell.move() }
}

claim never uses game.take_warning except [Warning]
claim never uses Playthrough.play except [game.play, Playthrough.undo, Playthrough.from_stand_in]

// A spring ends with a family that has no chance only on a yes.
claim before game.play(move) {
  move is not :welcome_litters
    or game.confirm returned true
    or any Forecast.hopeless_families returned families { families.is_empty() }
}

// A saved game is replaced only on a yes, unless no move has been made in it.
claim before game.start(_) {
  game.confirm returned true or Playthrough.has_begun returned false
}

claim never uses Storage.set except [game.play, game.undo, game.start]

// Every question is asked by way of the function that drops an answer once it's out of date.
claim never uses dialog.confirm except [game.confirm]

view Page() {
  // Whether the focus has moved since the pointer last did.
  var is_pointer_idle = false

  <div
    class="page"
    class.pointer-idle={@is_pointer_idle}
    on.focusin={@is_pointer_idle = true}
    on.pointermove={@is_pointer_idle = false}
  >
    <Masthead/>
    <main>
      if game.is_save_unreadable {
        <p class="alert warning" role="alert">
          "Your saved game couldn’t be read, so this is a new boot."
        </p>
      }
      <FamilyTapes/>
      if game.boot.season == :over { <Finale/> } else { <Play key={game.boot.seed}/> }
    </main>
    if game.warning is some(farewell) { <Warning farewell={farewell}/> }
    <dialog.ConfirmDialog/>
    <toasts.ToastList/>
    <tooltips.Tooltips popup_class="tip"/>
  </div>
}

view Play() {
  <div class="play" on.keydown.escape={game.put_down()}>
    <Scene/>
    <div class="panel">
      if game.boot.season == :spring {
        <Spring><CardOr><Matchmaking/></CardOr></Spring>
      } else {
        <Autumn><CardOr><WhoStays/></CardOr></Autumn>
      }
    </div>
  </div>
  <section id="quilt" class="so-far" aria-label="The quilt so far">
    <h2>"The quilt so far"</h2>
    <Patchwork/>
  </section>
}

// A picked mouse's card takes the place of the season's lists.
view CardOr(children: view()) {
  if game.picked is some(resident) {
    <Card key={resident.id} resident={resident}/>
  } else {
    children()
  }
}
