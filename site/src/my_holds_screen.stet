// A producer's productions, and what each of them holds.
import icons { Icon }
import ../../src/account
import ../../src/holdings { Holding }
import ../../src/productions { OwnProduction }
import ./layout { Empty }
import ./marks { TileFace }
import ./production_dialogs { NewProductionDialog, RenameDialog }
import ./shell { Shell }

view MyHoldsScreen() at "/holds" in Shell {
  live me = await Server.account.me()
  live is_producer = @me.role is :producer
  live mine = await Server.productions.mine()
  live held = await Server.holdings.mine()
  var is_adding = false

  <title>"My holds"</title>
  <header>
    <hgroup><h1>"My holds"</h1><p>"Where each of your productions stands, day by day."</p></hgroup>
    <button on.click={@is_adding = true}><Icon name={icons.plus}/>"New production"</button>
  </header>
  if @mine.is_empty() {
    <Empty title="No productions yet">
      if @is_producer { <p>"Add one, and then pencil in its dates."</p> }
    </Empty>
  }
  for production in @mine {
    <ProductionSection
      production={production}
      held={@held.filter(it => it.production_id == production.id)}
      may_hold={@is_producer}
    />
  }
  if @is_adding { <NewProductionDialog on.close={@is_adding = false}/> }
}

view ProductionSection(production: OwnProduction, held: List<Holding>, may_hold: Bool) {
  var is_renaming = false

  <section>
    <header>
      <h2>{production.title}</h2>
      <button class="ghost" aria-label="Rename {production.title}" on.click={@is_renaming = true}>
        "Rename"
      </button>
    </header>
    if held.is_empty() {
      <p class="muted">
        "No dates yet. "
        if may_hold { <a href="/">"Pencil some in on the calendar."</a> }
      </p>
    }
    for holding in held key holding.stage_id { <HoldingCard holding={holding}/> }
    if @is_renaming {
      <RenameDialog production={production} on.close={@is_renaming = false}/>
    }
  </section>
}

view HoldingCard(holding: Holding) {
  live booked = holding.days.count(day => day.standing.footing is :booked)

  <article class="card holding">
    <div>
      <h3>{holding.stage}</h3>
      <p class="muted">"{holding.days.size - @booked} held · {@booked} booked"</p>
    </div>
    <div class="strip">
      for day in holding.days {
        <div class="mark tile rank-{day.standing.rank} is-{day.standing.footing.name}">
          <TileFace day={day} this_year={holding.this_year}/>
        </div>
      }
    </div>
    <a
      class="button"
      href="/holds/{holding.production_id}/{holding.stage_id}"
      aria-label="Manage {holding.title} on {holding.stage}"
    >
      "Manage"
    </a>
  </article>
}
