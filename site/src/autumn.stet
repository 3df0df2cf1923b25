// Autumn's panel, where the player settles who stays.
import icons { Icon }
import ./boot { Resident, bed_count, generation_count }
import ./figures { Face, Strands, name_of }
import ./food
import ./game
import ./matchmaker
import ./panel { SeasonHeading }
import ./pedigree { Id }
import ./wording

pub view Autumn(children: view()) {
  <SeasonHeading season="Autumn"/>
  <div class="panel-body"><OutcomeLine/>children()</div>
  <footer class="panel-foot">
    <div class="row">
      <button
        disabled={game.boot.beds_short() == 0}
        on.click={game.move_away(matchmaker.suggested_leavers(game.boot))}
      >
        <Icon name={icons.sparkles}/>"Choose for me"
      </button>
      <button
        class="icon ghost"
        aria-label="Undo"
        data-tip="Undo"
        disabled={not game.can_undo}
        on.click={game.undo()}
      >
        <Icon name={icons.undo_2}/>
      </button>
    </div>
    <button class="primary" disabled={game.boot.beds_short() > 0} on.click={game.end_generation()}>
      if game.boot.generation == generation_count { "Sew the quilt" } else { "Next spring" }
      <Icon name={icons.arrow_right}/>
    </button>
  </footer>
}

// What the pups got of the spring's last chances, beside what was forecast.
view OutcomeLine() {
  live has_pups = game.boot.pedigree.mice.any(mouse => mouse.born == game.boot.generation)

  if game.outcome is some(outcome) {
    <p class="outcome">
      if @has_pups { "The pups got " } else { "With no pups, you saved " }
      <b>"{outcome.saved}"</b>
      " of the {outcome.last_chances.with_noun("last chance", "last chances")}. The forecast was "
      <b>{wording.amount(outcome.expected)}</b>
      "."
    </p>
  }
}

pub view WhoStays() {
  <BedCount/>
  <Retiring/>
  if game.boot.beds_short() > 0 {
    <section aria-label="Who could move away">
      <h3>"Who could move away " <small>"easiest to spare first"</small></h3>
      <ol class="rows" tabindex="-1">
        for id in matchmaker.easiest_to_spare(game.boot, []) {
          resident = game.boot.resident(id) else continue
          <MouseRow resident={resident}><MoveButton resident={resident}/></MouseRow>
        }
      </ol>
    </section>
  } else {
    <News/>
  }
}

// These rows are small, so that the list under them stays in sight. Only a phone shows their
// ribbons.
view Retiring() {
  live retiring = game.boot.residents
    .filter(resident => game.boot.is_retiring(resident))
    .sorted_by(resident => -game.boot.gold_patches(resident.id).size)

  if not @retiring.is_empty() {
    <section aria-label="Retiring">
      <h3>
        "Retiring "
        <small>"a supper of {food.supper_cost} crumbs keeps one a generation longer"</small>
      </h3>
      <ul class="rows retirees" tabindex="-1">
        for resident in @retiring {
          <li>
            <Face id={resident.id}/>
            <strong class="words">{name_of(resident.id)}</strong>
            <GoldNumber id={resident.id}/>
            <RowRibbon id={resident.id}/>
            <SupperButton resident={resident}/>
          </li>
        }
      </ul>
    </section>
  }
}

view GoldNumber(id: Id) {
  live count = game.boot.gold_patches(id).size

  if @count > 0 {
    <span
      class="gold"
      data-tip="{name_of(id)} has {wording.patches(@count)} that no other mouse who’s staying has."
    >
      "{@count}"
    </span>
  }
}

view BedCount() {
  live staying = game.boot.staying()
  live does = @staying.count(id => game.boot.mouse(id).sex == :doe)
  live bucks = @staying.size - @does
  live short = game.boot.beds_short()
  live lacks_a_sex = min(@does, @bucks) == 0 and game.boot.generation < generation_count

  <p class="bed-count" class.crowded={@short > 0 or @lacks_a_sex} role="status">
    <Icon name={icons.bed_single}/>
    <span class="words">
      <strong>
        if @short > 0 {
          "Help {wording.mice(@short)} move away."
        } else if @staying.is_empty() {
          "The boot will be empty."
        } else if @lacks_a_sex {
          "There can be no more pups without a doe and a buck."
        } else {
          "Everyone has a bed."
        }
      </strong>
      <small>
        "{@does.with_noun("doe", "does")} and {@bucks.with_noun("buck", "bucks")}, for {bed_count} beds"
      </small>
    </span>
  </p>
}

// Once everyone has a bed, there's time to look at the pups and to see who has gone.
view News() {
  live pups = game.boot.residents.filter(
    resident => game.boot.mouse(resident.id).born == game.boot.generation
  )
  live gone = game.boot.departures.filter(departure => departure.generation == game.boot.generation)

  if not @pups.is_empty() {
    <section aria-label="This year's pups">
      <h3>"This year’s pups"</h3>
      <ul class="rows">
        for resident in @pups { <MouseRow resident={resident}/> }
      </ul>
    </section>
  }
  if not @gone.is_empty() {
    <p class="hint gone">
      "{wording.list(@gone.map(departure => name_of(departure.id)))} moved away."
    </p>
  }
}

view MouseRow(resident: Resident, children: view()) {
  live mouse = game.boot.mouse(resident.id)

  <li>
    <Face id={resident.id}/>
    <div class="words">
      <span>
        <strong>{@mouse.name}</strong> if @mouse.born == game.boot.generation {
          <span class="new">"new"</span>
        }
      </span>
      <small>{wording.outlook(game.boot, resident)}</small>
    </div>
    <GoldNumber id={resident.id}/>
    <RowRibbon id={resident.id}/>
    children()
  </li>
}

view RowRibbon(id: Id) {
  <span class="strands">
    <Strands ribbon={game.boot.mouse(id).ribbon} marked={game.boot.gold_patches(id)}/>
  </span>
}

pub view MoveButton(resident: Resident) {
  <button
    class="small"
    aria-label="Move away: {name_of(resident.id)}"
    on.click={game.move_away([resident.id])}
  >
    "Move away"
  </button>
}

pub view SupperButton(resident: Resident) {
  <button
    class="small"
    aria-label="Supper for {name_of(resident.id)}"
    data-tip="A supper costs {food.supper_cost} crumbs, and keeps a mouse for one more generation. Each can have one."
    disabled={not game.boot.can_have_supper(resident)}
    on.click={game.play(:serve_supper(resident.id))}
  >
    if resident.has_had_supper { "Had one" } else { "Supper" }
  </button>
}
