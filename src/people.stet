// What managers do to other people's accounts. They can demote or disable each other, but nobody
// can change their own, so a manager is always left.
//
// Nothing here sets a password or an address, since whoever can do that can sign in as anyone, and
// read what's private to them. People choose their own passwords, by a link that's mailed to them.
import calls
import server/backend { After, Staff, Tx, User }
import server/members
import server/password_reset
import ./access
import ./account { UserName }
import ./account_mail
import ./agreement
import ./notice_mail
import ./roles { Role }
import ./schedule
import ./stakes
import ./state { database, State }

// If the role went to whoever joined first, a stranger could take over a new server. If no manager
// can sign in, a new ADMIN_EMAIL adds another, who can then disable the old ones.
pub fn add_first_manager() {
  members.add_admin_from_env_with(
    "ADMIN_EMAIL",
    "ADMIN_PASSWORD",
    database,
    Role.manager.rank(),
    (draft, manager) => { draft.state.put_name(manager.id, "Studio manager") },
  )
}

pub data Person {
  key id: Text,
  name: Text,
  email: Text,
  role: Role,
  is_invited: Bool,
  is_disabled: Bool,
  may_change: Bool,
}

export query list(staff: Staff) -> List<Person> {
  database.members().list().items.map(member => Person {
    id: member.id,
    name: access.name(database.state(), User.of_staff(staff), member.id),
    email: member.name,
    role: roles.with_rank(member.role),
    is_invited: member.invited,
    is_disabled: member.disabled,
    may_change: member.id != staff.id,
  })
}

// Adds a member, and mails them a link. Until they've used it, inviting them again sends a new one.
// Checking the mail settings needs a port, which a transaction can't use. So this returns `After`,
// and Invitation's `save` is the transaction.
export mutation invite(_: Staff, name: UserName, email: Text, role: Role) -> After<Invitation, ()> {
  account_mail.check_can_send()
  After(Invitation { name, email, role })
}

data Invitation { name: UserName, email: Text, role: Role }

Invitation is backend.Change {
  fn save(self, staff: Staff, edit db: State, edit tx: Tx) {
    member = password_reset.invite(edit tx, @email, members.as_staff(staff), database)
    db.put_name(member.id, @name)
    give_role(staff, db, edit tx, member.id, @role)
  }
}

// Removes someone who hasn't accepted, which ends their link and frees their address.
export mutation withdraw(staff: Staff, edit db: State, edit tx: Tx, id: Text) {
  members.withdraw_invitation(edit tx, id, members.as_staff(staff), database)
  db.remove_name(id)
}

export mutation set_role(staff: Staff, edit db: State, edit tx: Tx, id: Text, role: Role) {
  give_role(staff, db, edit tx, id, role)
}

fn give_role(staff: Staff, db: State, edit tx: Tx, id: Str, role: Role) {
  claim if succeeds and role is :manager { stakes.find(db, id, old tx.now) is none }

  members.set_role(edit tx, id, role.rank(), members.as_staff(staff), database)
  if role is :manager { check_may_manage(db, id, tx.now) }
}

pub fn check_may_manage(db: State, id: Str, now: Moment) {
  claim succeeds == (stakes.find(db, id, now) is none)

  reason = match stakes.find(db, id, now) {
    none => return
    some(:days_to_come) => "holds or is booked for a day from today on"
    some(:open_challenge) => "has a part in an open challenge"
  }

  fail calls.invalid("They can't be a manager while a production of theirs {reason}.")
}

// For someone who has left. They're signed out and can't sign in, and their holds stay in line.
export mutation set_disabled(
  staff: Staff,
  edit db: State,
  edit tx: Tx,
  id: Text,
  is_disabled: Bool,
) {
  // Disabling calls off each challenge of theirs that has time to run. No other changes.
  claim if agreement.holds(old db) and succeeds {
    every challenge_id: Text {
      (was, saved) = ((old db).challenges.row(challenge_id), db.challenges.row(challenge_id))
      if is_disabled
          and was?.wanted.holder.producer_id == id
          and schedule.is_running(old db, challenge_id, old tx.now) {
        saved?.outcome == :called_off
      } else {
        identical(saved, was)
      }
    }
  }

  if is_disabled {
    members.disable(edit tx, id, members.as_staff(staff), database)
    schedule.call_off_all_by(edit db, id, tx.now)
  } else {
    was_disabled = tx.members.get(id)?.disabled == true
    members.enable(edit tx, id, members.as_staff(staff), database)
    if was_disabled { notice_mail.queue_catch_ups(db, edit tx, id) }
  }
}
