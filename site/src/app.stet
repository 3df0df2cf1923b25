// Eleven Families in a Boot: a game of matchmaking among the last mice of their kind.
import widgets/dialog
import widgets/toasts
import widgets/tooltips
import ./autumn { Autumn, Farewells }
import ./card { Card }
import ./finale { Finale }
import ./game
import ./masthead { FamilyTapes, Masthead }
import ./patchwork { Patchwork }
import ./scene { Scene }
import ./spring { Matchmaking, Spring }
import ./warning { Warning }

view Page() {
  <div class="page">
    <Masthead/>
    <main>
      <FamilyTapes/>
      if game.boot.season == :over { <Finale/> } else { <Play key={game.boot.seed}/> }
    </main>
    if game.warning is some(farewell) { <Warning farewell={farewell}/> }
    <dialog.ConfirmDialog/>
    <toasts.ToastList/>
    <tooltips.Tooltips/>
  </div>
}

view Play() {
  <div class="play" on.keydown.escape={game.put_down()}>
    <Scene/>
    <div class="panel">
      if game.boot.season == :spring {
        <Spring><CardOr><Matchmaking/></CardOr></Spring>
      } else {
        <Autumn><CardOr><Farewells/></CardOr></Autumn>
      }
    </div>
  </div>
  <section id="quilt" class="so-far" aria-label="The quilt so far">
    <h2>"The quilt so far"</h2>
    <Patchwork/>
  </section>
}

// A picked mouse's card takes the place of the season's lists.
view CardOr(children: view()) {
  if game.picked is some(resident) {
    <Card key={resident.id} resident={resident}/>
  } else {
    children()
  }
}
