// Adding a production, and changing its title.
import editing { Draft }
import widgets/dialog
import ../../src/productions { OwnProduction }
import ./layout { Field }

pub view NewProductionDialog(on.close) {
  <dialog.Dialog aria-label="New production" on.close={on.close()}>
    <NewProductionForm on.add={on.close()} on.cancel={on.close()}/>
  </dialog.Dialog>
}

pub view NewProductionForm(on.add, on.cancel) {
  <form
    on.submit={
      _ = await Server.productions.add(form)
      on.add()
    }
  >
    <h2>"What are you making?"</h2>
    <Field label="Title" name="title" required autofocus autocomplete="off"/>
    <p class="muted">"A working title will do. Only you and the studio can see it."</p>
    <footer>
      <button type="button" on.click={on.cancel()}>"Cancel"</button>
      <button class="primary">"Add production"</button>
    </footer>
  </form>
}

pub view RenameDialog(production: OwnProduction, on.close) {
  var draft = Draft.of(production.title)

  <dialog.Dialog aria-label="Rename production" on.close={on.close()}>
    <form
      edits={edit @draft}
      key={production.id}
      on.submit={
        await Server.productions.rename(production.id, form)
        on.close()
      }
    >
      <h2>"Rename production"</h2>
      <Field label="Title" value={edit @draft} required autofocus autocomplete="off"/>
      <footer>
        <button type="button" on.click={on.close()}>"Cancel"</button>
        <button class="primary">"Save"</button>
      </footer>
    </form>
  </dialog.Dialog>
}
