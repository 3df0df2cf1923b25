// The quilt's part of the page, with the story of whichever patch is chosen.
import icons { Icon }
import extra/zoomable { Zoom, Zoomable }
import ./cloth { Cloth, panned_to }
import ./figures { Face, Swatch, name_of }
import ./game
import ./odds { Chance }
import ./pedigree { Id }
import ./quilt { Square }
import ./ribbon { Patch }
import ./wording

pub view Patchwork() {
  var chosen: Patch? = none
  var zoom = Zoom.new()

  // The generation that's being looked back at, or none for the quilt as it is now.
  var past: Int? = none
  live shown = if @past is some(generation) and generation < game.boot.generation {
    quilt.after(game.boot, generation)
  } else {
    game.quilt
  }

  // Nobody is retiring in an earlier quilt, which shows the end of its generation.
  live retiring: List<Id> = if @past is none { game.boot.retiring() } else { [] }

  // The box is scrolled and not drawn afresh, since a screen reader is listening to it.
  task start_each_story_at_its_top {
    restart on @chosen

    Window.scroll("story", 0, 0)
  }

  <div class="patchwork">
    <div>
      <Zoomable label="Zoom in on the quilt" zoom={edit @zoom} most={4.0} class="frame">
        <Cloth
          quilt={@shown}
          chosen={@chosen}
          on.choose={@chosen = value}
          on.step={(@chosen, @zoom) = (value, panned_to(value, @zoom))}
        />
      </Zoomable>
      <LookBack past={edit @past}/>
    </div>
    <aside id="story" class="story" aria-live="polite">
      if @chosen is some(patch) {
        chance = if @past is none { game.forecast.chance_of(patch) } else { none }
        <Story square={@shown.square(patch)} retiring={@retiring} chance={chance}/>
      } else {
        <Key retiring={@retiring}/>
      }
    </aside>
  </div>
}

view LookBack(edit past: Int?) {
  live now = game.boot.generation
  live slider_at = @past else @now
  live moment = match @past {
    some(0) => "The founders"
    some(generation) => "Generation {generation}"
    none => "Now"
  }

  action replay() {
    restart if running

    for generation in 0..@now {
      @past = generation
      await sleep(450ms)
    }

    @past = none
  }

  // A move in the game brings the quilt back to the present.
  task follow_the_game {
    restart on game.quilt

    replay.stop()
    @past = none
  }

  <div class="look-back">
    <button class="small" on.click={if replay.running { replay.stop() } else { replay() }}>
      if replay.running {
        <Icon name={icons.pause}/>"Pause"
      } else {
        <Icon name={icons.play}/>"Replay"
      }
    </button>
    <input
      type="range"
      aria-label="Look back"
      aria-valuetext={@moment}
      min="0"
      max={@now}
      value={@slider_at}
      on.input={
        replay.stop()
        @past = if value < @now { value } else { none }
      }
    />
    <span class="moment">{@moment}</span>
  </div>
}

view Key(retiring: [Id]) {
  <h3>"Reading the quilt"</h3>
  <p>"Each row is one founder’s ribbon, and each patch is one stretch of it."</p>
  <dl class="key">
    <dt>"A number"</dt>
    <dd>"That many mice carry it."</dd>
    <dt>"A face and a name"</dt>
    <dd>"That mouse is its last carrier."</dd>
    if game.boot.season != :over {
      <dt>"Coming loose"</dt>
      <dd>"Only retiring mice have it."</dd>
    }
    <dt>"Bare linen"</dt>
    <dd>"It’s lost. The name is the last mouse who had it."</dd>
  </dl>
  if not retiring.is_empty() {
    <p>"Retiring mice aren’t counted, unless nobody else has the patch."</p>
  }
  <p class="hint">"Pick a patch to see how it was handed down."</p>
}

view Story(square: Square, retiring: [Id], chance: Chance?) {
  live carriers = square.carriers()
  live names = wording.list(@carriers.map(id => name_of(id)))
  live uncounted = retiring
    .filter(id => game.boot.pedigree.carries(id, square.patch) and not @carriers.has(id))
    .map(id => name_of(id))

  <h3><Swatch family={square.patch.family}/>" {square.patch.label()}"</h3>
  <p class="fate">
    match square.fate {
      :shared(_) => "{@names} carry it."
      :last(_) => "{@names} is its last carrier."
      :slipping(_) => "It’s about to retire to the meadow with {@names}."
      :lost(last) => "{story_of_loss(square.patch, last.generation)}"
    }
  </p>
  if chance is some(parts) {
    <p class="chance">
      "It’s on its last chance. The chance that a pup gets it this spring is "
      <b>{wording.chance(parts)}</b>
      "."
    </p>
  }
  if not @uncounted.is_empty() {
    <p>
      "{wording.list(@uncounted)} "
      if @uncounted.size == 1 { "has it too, but is" } else { "have it too, but are" }
      " retiring."
    </p>
  }
  if @carriers.last() is some(youngest) { <Line patch={square.patch} carrier={youngest}/> }
}

fn story_of_loss(patch: Patch, generation: Int) -> Text {
  leavers = quilt.left_with(game.boot, patch, generation)
  var ways = List<Text>()
  for (is_retired, verb) in [(false, "moved away"), (true, "retired")] {
    names = leavers.filter(left => left.is_retired == is_retired).map(left => name_of(left.id))
    if not names.is_empty() { ways.push("{wording.list(names)} {verb}") }
  }

  "It was lost in generation {generation}, when {ways.join(" and ")}."
}

view Line(patch: Patch, carrier: Id) {
  live line = quilt.handed_down(game.boot.pedigree, patch, carrier)

  if @line.size > 1 {
    <h4>"How it came to {name_of(carrier)}"</h4>
    <ol class="line" style.border-color={patch.family.color}>
      for id in @line {
        born = game.boot.mouse(id).born
        <li>
          <Face id={id}/>
          <b>{name_of(id)}</b>
          <small>
            if born == 0 { "founder" } else { "generation {born}" }
          </small>
        </li>
      }
    </ol>
  }
}
