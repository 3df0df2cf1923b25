// The end of the game: the finished quilt, how it compares with the matchmaker's, and who is left.
import fields
import icons { Icon }
import extra/data_table
import ./boot { Boot, generation_count }
import ./chart { Chart }
import ./family { Family }
import ./figures { Face, Strands }
import ./game
import ./matchmaker
import ./patchwork { Patchwork }
import ./pedigree { Id }
import ./quilt
import ./ribbon { all_patches }
import ./scene { Scene }

pub view Finale() {
  live seed = game.boot.seed
  live hers = kept_by_generation(matchmaker.play_alone(@seed))
  live yours = kept_by_generation(game.boot)

  <section id="quilt" class="finale" aria-labelledby="season">
    <header>
      <div>
        <h2 id="season" tabindex="-1">{headline()}</h2>
        <p class="verdict">
          {verdict(@yours[generation_count], @hers[generation_count], game.boot.generation)}
        </p>
      </div>
      <div class="row">
        <button on.click={game.ask_to_start(seed: @seed)} data-tip="The harvests will be the same.">
          "Try this boot again"
        </button>
        <button class="primary" on.click={game.ask_to_start()}>
          "Find another boot"<Icon name={icons.arrow_right}/>
        </button>
      </div>
    </header>
    <Patchwork/>
    <div class="accounts">
      <div class="stack">
        <section aria-label="Patches kept">
          <h3>"Patches kept, generation by generation"</h3>
          <Chart yours={@yours} hers={@hers}/>
        </section>
        <div inert><Scene/></div>
      </div>
      <section aria-label="The mice in the boot">
        <h3>"The mice who keep them"</h3>
        <Keepers/>
      </section>
    </div>
  </section>
}

fn kept_by_generation(boot: Boot) -> List<Int> {
  List.filled_by(generation_count + 1, generation => quilt.after(boot, generation).patches_kept())
}

fn headline() -> Text {
  match game.quilt.families_kept() {
    0 => "The boot stands empty"
    1 => "One family lives on"
    kept if kept == Family.all.size => "All eleven families live on"
    kept => "{kept} of the eleven families live on"
  }
}

fn verdict(yours: Int, hers: Int, generation: Int) -> Text {
  outcome = if yours == 0 {
    "The last mouse left in generation {generation}."
  } else {
    "After {generation_count} generations, your quilt has {yours} of its {all_patches().size} patches."
  }

  comparison = if yours > hers {
    "That’s {yours - hers} more than the matchmaker would have kept alone."
  } else if yours == hers {
    "The matchmaker alone would have kept just as many."
  } else {
    "The matchmaker alone would have kept {hers}."
  }

  "{outcome} {comparison}"
}

data Keeper { id: Id, name: Text, carries: Int, gold_number: Int }
Keeper is fields.Fields

fn keeper(id: Id) -> Keeper {
  Keeper {
    id,
    name: game.boot.mouse(id).name,
    carries: all_patches().count(patch => game.boot.pedigree.carries(id, patch)),
    gold_number: game.boot.gold_patches(id).size,
  }
}

view Keepers() {
  live columns = [
    data_table.column("name", "Mouse"),
    data_table.column("ribbon", "Ribbon", sortable: false, has_data: false),
    data_table.column("carries", "Carries", numeric: true),
    data_table.column("gold_number", "Last carrier of", numeric: true),
  ]
  live keepers = game.boot.staying().map(id => keeper(id))
  live table = data_table.table(@keepers, row => row.name, @columns, default_sort: "-gold_number")

  <data_table.Table table={@table} label="The mice who keep the quilt" empty="Nobody is left.">
    view cell(row, field) {
      match field {
        "name" => <span class="keeper"><Face id={row.id}/>{row.name}</span>
        "ribbon" => <span class="strands">
          <Strands ribbon={game.boot.mouse(row.id).ribbon} marked={game.boot.gold_patches(row.id)}/>
        </span>
        else => "{@table.cell_text(row, field)}"
      }
    }
  </data_table.Table>
}
