// The rules, as they're told to the player.
import widgets/dialog
import ./boot { bed_count, frail_springs, generation_count, hardy_springs, nest_count }
import ./food { cheese_cost, largest_litter, supper_cost }
import ./ribbon { stretch_count }

pub view Welcome() {
  <p class="welcome">
    "The last mice of their kind have found shelter in a giant’s boot. Each founder has a ribbon of one color, and every pup gets a shuffle of its parents’. "
    <b>
      "Keep something of all eleven alive for {generation_count} generations, in only {bed_count} beds."
    </b>
  </p>
}

pub view Help(on.close) {
  <dialog.Dialog class="help" aria-labelledby="help" on.close={on.close()}>
    <h2 id="help" tabindex="-1" autofocus>"How to play"</h2>
    <Welcome/>
    <h3>"Ribbons and patches"</h3>
    <p>
      "A ribbon has two strands of {stretch_count} stretches: the top one from the mother, and the bottom one from the father. "
      "Each stretch of each founder is a patch of the quilt, and lasts while a mouse in the boot carries it. "
      <span class="gold">"3"</span>
      " on a mouse means that it’s the last carrier of three patches, which are dotted on its ribbon. "
      "Pick a patch on the quilt to see who carries it, or who left with it in the autumn when it was lost. "
      "The arrow keys go from patch to patch, and a zoomed quilt follows them."
    </p>
    <h3>"In spring, make matches"</h3>
    <p>
      "There are {nest_count} nests. A doe wears a bow and a buck a bow tie, and siblings or direct ancestors can’t be matched. "
      "Each pup takes a crumb, up to {largest_litter} to a litter. "
      "The closer the kinship, the more pups are frail, and a frail mouse has {frail_springs} spring where a hardy one has {hardy_springs}. "
      "Cheese costs {cheese_cost} crumbs, and halves the risk. "
      "Crumbs that you don’t use will keep."
    </p>
    <p>
      "A single doe can take the place of a nest’s doe, and a buck that of its buck, with no need of an empty nest or a spare crumb. Pick the mouse, and look for “Take a place” on its card. "
      "The nest keeps its pups and its cheese, and the mouse who steps out is single again."
    </p>
    <p>
      "A patch is on its last chance when every mouse who carries it retires this autumn. “Their last spring” shows those mice, while there’s still time for pups. There, "
      <span class="shared">"2 shared"</span>
      " means that a mouse has two more patches, beyond any gold number, that it shares only with other retiring mice. Its card says with whom."
    </p>
    <h3>"Read the forecast"</h3>
    <p>
      "A last-chance patch is saved if any pup born this spring gets it. The forecast adds up the chances of that, so two patches at 75% make 1.5. "
      "Only pups count, and not cheese, frailty, suppers or beds. These are true odds, which know nothing of your luck. "
      "“Their last spring” lists each patch’s chance, and so does its story on the quilt. Only a certainty reads 100%."
    </p>
    <p>
      "A nest says how much lower the forecast would be without it, and what another pup would add. A pair says what matching them would add, and a place how far the forecast would rise or fall if it were taken. Where that’s nothing, no amount is shown. "
      "A family with only last chances left shows its chance of living on, which is that any pup gets any of its patches. Neighboring stretches tend to travel together, and it allows for that. "
      "If a family has no chance, you’re asked before the spring ends. Autumn tells you how many the pups really got."
    </p>
    <h3>"In autumn, find the beds"</h3>
    <p>
      "Help grown children or founders move away until the rest have a bed. "
      "Mice in spectacles retire to the meadow, though a supper of {supper_cost} crumbs will keep one for another generation, once. "
      "In autumn, only the mice who are staying keep a patch safe, so gold numbers can rise. "
      "You’re always warned before a last carrier leaves, and told if a supper would keep any of those patches. "
      "A mouse who’s served one needs a bed. Suppers and moves can be undone until the autumn ends."
    </p>
    <h3>"Outdo the matchmaker"</h3>
    <p>
      "She’ll choose for you whenever you ask, but she puts kinship first and never saves for a supper. "
      "She picks who moves away one at a time, so once in a while she loses a patch that another choice would have kept. "
      "Give last carriers big litters before they retire, and your quilt should be fuller than hers."
    </p>
    <footer><button class="primary" on.click={on.close()}>"Back to the boot"</button></footer>
  </dialog.Dialog>
}
