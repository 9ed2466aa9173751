// Where the manager lists the stages.
import editing { Draft }
import icons { Icon }
import widgets/dialog
import ../../src/stages { ListedStage, StageDetails }
import ../../src/studio
import ./layout { Empty, Field }
import ./settings_form { SettingsForm }
import ./shell { Shell }

view StagesScreen() at "/stages" in Shell {
  live listed = await Server.stages.list()
  live settings = await Server.studio.settings()
  live zone_names = await Server.studio.zone_names()
  var is_adding = false

  <title>"Studio"</title>
  <header>
    <hgroup>
      <h1>"Studio"</h1><p>"The stages that producers can hold, and the rules that they play by."</p>
    </hgroup>
    <button class="primary" on.click={@is_adding = true}>
      <Icon name={icons.plus}/>"Add a stage"
    </button>
  </header>
  <div class="columns">
    <div class="wide"><StageList listed={@listed}/></div>
    <SettingsForm saved={@settings} zone_names={@zone_names}/>
  </div>
  if @is_adding { <NewStageDialog on.close={@is_adding = false}/> }
}

view StageList(listed: List<ListedStage>) {
  if listed.is_empty() {
    <Empty title="No stages yet">
      <p>"Each stage that you add gets a row on the calendar."</p>
    </Empty>
  } else {
    <ul class="list">
      for stage in listed { <StageRow stage={stage}/> }
    </ul>
  }
}

view StageRow(stage: ListedStage) {
  live details = stage.details
  var is_editing = false

  <li>
    <div>
      <strong>{@details.name}</strong>
      <small>
        "{@details.area.with_commas()} sq ft"
        if not @details.features.is_blank() { " · {@details.features}" }
      </small>
    </div>
    if stage.is_closed { <span class="badge warning">"Closed to new holds"</span> }
    <button class="ghost" aria-label="Edit {@details.name}" on.click={@is_editing = true}>
      "Edit"
    </button>
    verb = if stage.is_closed { "Reopen" } else { "Close" }
    <button
      class="ghost"
      aria-label="{verb} {@details.name}"
      on.click={await Server.stages.set_closed(stage.id, not stage.is_closed)}
    >
      {verb}
    </button>
    if @is_editing {
      <EditStageDialog stage={stage} on.close={@is_editing = false}/>
    }
  </li>
}

view NewStageDialog(on.close) {
  var draft = Draft<StageDetails>.blank()

  <dialog.Dialog aria-label="New stage" on.close={on.close()}>
    <form
      edits={edit @draft}
      key={1}
      on.submit={
        _ = await Server.stages.add(form)
        on.close()
      }
    >
      <h2>"New stage"</h2>
      <StageFields stage={edit @draft}/>
      <footer>
        <button type="button" on.click={on.close()}>"Cancel"</button>
        <button class="primary">"Add"</button>
      </footer>
    </form>
  </dialog.Dialog>
}

view EditStageDialog(stage: ListedStage, on.close) {
  var draft = Draft.of(stage.details)

  <dialog.Dialog aria-label="Edit stage" on.close={on.close()}>
    <form
      edits={edit @draft}
      key={stage.id}
      on.submit={
        await Server.stages.update(stage.id, form)
        on.close()
      }
    >
      <h2>"Edit stage"</h2>
      <StageFields stage={edit @draft}/>
      <footer>
        <button type="button" on.click={on.close()}>"Cancel"</button>
        <button class="primary">"Save"</button>
      </footer>
    </form>
  </dialog.Dialog>
}

view StageFields(edit stage: Draft<StageDetails>) {
  <Field label="Name" value={edit @stage.name} required autofocus/>
  <Field label="Floor area, in sq ft" inputmode="numeric" value={edit @stage.area} required/>
  <Field label="Features" value={edit @stage.features} placeholder="40 ft grid, water tank"/>
}
