// The manager's settings for the whole studio.
import editing { Draft }
import widgets/toasts
import ../../src/studio { HouseRules }

pub view SettingsForm(saved: HouseRules, zone_names: List<Text>) {
  var draft = Draft.of(saved)

  <form
    class="card"
    edits={edit @draft}
    key={1}
    on.submit={
      await Server.studio.update(form)
      toasts.show("The house rules are saved.", kind: :success)
    }
  >
    <h2>"House rules"</h2>
    <div>
      <label>
        "Hours to answer a challenge"
        <input inputmode="numeric" value={edit @draft.answer_hours} required/>
      </label>
      <small class="muted">"A challenge that's already open keeps its deadline."</small>
    </div>
    <div>
      <label>
        "Time zone"
        <select value={edit @draft.zone_name}>
          for name in zone_names { <option value={name}>{name}</option> }
        </select>
      </label>
      <small class="muted">"Each day on the calendar begins at midnight here."</small>
    </div>
    <button>"Save house rules"</button>
  </form>
}
