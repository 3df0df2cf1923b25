// Eleven Families in a Boot: a game of matchmaking among the last mice of their kind.
import ./scene { Scene }

view Page() {
  <div class="page">
    <header class="masthead"><h1>"Eleven Families in a Boot"</h1></header>
    <main>
      <div class="play"><Scene/></div>
    </main>
  </div>
}
