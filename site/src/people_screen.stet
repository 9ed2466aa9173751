// The managers' list of accounts. For anyone else the query is refused, and they get the error
// page.
import avatar { Avatar }
import widgets/dialog
import widgets/toasts
import ../../src/people { Person }
import ../../src/roles { Role }
import ./layout { Field }
import ./shell { Shell }

view PeopleScreen() at "/people" in Shell {
  live everyone = await Server.people.list()

  <title>"People"</title>
  <header>
    <hgroup><h1>"People"</h1><p>"Only those whom you invite can see the calendar."</p></hgroup>
  </header>
  <div class="columns">
    <ul class="list wide">
      for person in @everyone { <PersonRow person={person}/> }
    </ul>
    <InviteForm/>
  </div>
}

view InviteForm() {
  <form
    class="card"
    on.submit={
      await Server.people.invite(form)
      form.reset()
      toasts.show("The invitation is on its way.", kind: :success)
    }
  >
    <h2>"Invite someone"</h2>
    <Field label="Their name" name="name" required autocomplete="off"/>
    <Field label="Their email" name="email" type="email" required autocomplete="off"/>
    <label>
      "Their role"
      <select name="role">
        for role in Role.all key role { <option value={role}>{role.name}</option> }
      </select>
    </label>
    <p class="muted">"A manager sees every production's name, and can demote or disable you."</p>
    <button class="primary">"Invite"</button>
  </form>
}

view PersonRow(person: Person) {
  <li tabindex="-1">
    <Avatar name={person.name}/>
    <div><strong>{person.name}</strong><small>"{person.role.name} · {person.email}"</small></div>
    if person.is_invited { <span class="badge">"Invited"</span> }
    if person.is_disabled { <span class="badge warning">"Disabled"</span> }
    if person.may_change { <PersonButtons person={person}/> }
  </li>
}

view PersonButtons(person: Person) {
  for role in Role.all.filter(it => it != person.role) key role {
    <button
      class="ghost small"
      aria-label="Make {person.email} {role.name}"
      on.click={
        if role is :producer or await confirm_promotion(person.name) {
          await Server.people.set_role(person.id, role)
        }
      }
    >
      "Make {role.name}"
    </button>
  }

  verb = if person.is_disabled { "Enable" } else { "Disable" }

  <button
    class="ghost small"
    aria-label="{verb} {person.email}"
    on.click={
      is_disabling = not person.is_disabled
      if not is_disabling or await confirm_disabling(person.name) {
        await Server.people.set_disabled(person.id, is_disabling)
      }
    }
  >
    {verb}
  </button>
  if person.is_invited {
    <button
      class="ghost small"
      aria-label="Delete {person.email}"
      on.click={await Server.people.withdraw(person.id)}
    >
      "Delete"
    </button>
  }
}

// A slip here can't be undone, since they'd have seen their rivals' names by then.
fn confirm_promotion(name: Text) -> Bool {
  await dialog.confirm(
    "Make {name} a manager?",
    detail: "They'll see the name of every production.",
    accept: "Make them a manager",
  )
}

// This is asked of everyone, since they may make a challenge while the question is up.
fn confirm_disabling(name: Text) -> Bool {
  await dialog.confirm(
    "Disable {name}?",
    detail: "Any open challenge that they've made will be called off, unless its deadline has come, and enabling them won't bring it back. They'll be signed out, and their holds will stay in line.",
    accept: "Disable them",
    is_destructive: true,
  )
}
