// A producer's productions, and what each of them holds.
import icons { Icon }
import ../../src/productions { OwnProduction }
import ./layout { Empty }
import ./production_dialogs { NewProductionDialog, RenameDialog }
import ./shell { Shell }

view MyHoldsScreen() at "/holds" in Shell {
  live mine = await Server.productions.mine()
  var is_adding = false

  <title>"My holds"</title>
  <header>
    <hgroup><h1>"My holds"</h1><p>"Where each of your productions stands, day by day."</p></hgroup>
    <button on.click={@is_adding = true}><Icon name={icons.plus}/>"New production"</button>
  </header>
  if @mine.is_empty() {
    <Empty title="No productions yet"><p>"Add one, and then pencil in its dates."</p></Empty>
  }
  for production in @mine { <ProductionSection production={production}/> }
  if @is_adding { <NewProductionDialog on.close={@is_adding = false}/> }
}

view ProductionSection(production: OwnProduction) {
  var is_renaming = false

  <section>
    <header>
      <h2>{production.title}</h2>
      <button class="ghost" aria-label="Rename {production.title}" on.click={@is_renaming = true}>
        "Rename"
      </button>
    </header>
    if @is_renaming {
      <RenameDialog production={production} on.close={@is_renaming = false}/>
    }
  </section>
}
