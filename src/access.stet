// Who may see and do what. Queries and mutations ask here, and don't test the user themselves.
// Most of what's only for managers takes `Staff` instead.
import calls
import server/backend { Tx, User }
import ./day { Holder }
import ./roles { Role }
import ./state { Challenge, Production, State }

pub fn is_manager(user: User) -> Bool { user.role >= Role.manager.rank() }

// `tx.role` is from when the request began, and its sender may have been made a manager since.
pub fn current_role(tx: Tx) -> Int { tx.members.get(tx.user_id)?.role else tx.role }

pub fn check_may_see_all(user: User) {
  if not is_manager(user) {
    fail calls.forbidden("Only a manager can see everyone's holds.")
  }
}

// This is the only way to a person's name, as main.stet claims. A producer only gets their own.
pub fn name(db: State, user: User, person_id: Str) -> Text {
  if person_id == user.id or is_manager(user) { db.read_name(person_id) else "" } else { "" }
}

// ## Productions

// This is the only way to a production's title, as main.stet claims. It's none for a rival.
pub fn production(db: State, user: User, id: Str) -> Production? {
  claim (result is not none)
    == (db.holder(id) is some(found)
      and (found.producer_id == user.id or user.role >= Role.manager.rank()))

  holder = try db.holder(id)
  if is_own(user, holder) or is_manager(user) { db.read_production(id) } else { none }
}

pub fn title(db: State, user: User, holder: Holder) -> Text {
  production(db, user, holder.production_id)?.title else fail not_yours()
}

pub fn is_own(user: User, holder: Holder) -> Bool { holder.producer_id == user.id }

// Lets its producer or a manager look at a production's days.
pub fn visible_holder(db: State, user: User, production_id: Str) -> Holder {
  if not is_manager(user) { return own_holder(db, user.id, production_id) }
  db.holder(production_id) else fail no_such_production()
}

pub fn own_production_ids(db: State, user: User) -> List<Text> { db.production_ids(user.id) }

// Lets a producer act for a production. A rival is told the same as if it didn't exist.
pub fn own_holder(db: State, user_id: Str, production_id: Str) -> Holder {
  claim succeeds == (db.holder(production_id)?.producer_id == user_id)
  claim if succeeds {
    result.production_id == production_id and result.producer_id == user_id
  }

  if db.holder(production_id) is some(found) and found.producer_id == user_id { return found }

  fail not_yours()
}

pub fn not_yours() -> calls.CallError { calls.not_found("That isn't one of your productions.") }

pub fn no_such_production() -> calls.CallError { calls.not_found("There's no such production.") }

pub fn check_may_produce(user: User) {
  if is_manager(user) {
    fail calls.forbidden("Only a producer can add a production.")
  }
}

pub fn check_may_hold(role: Int) {
  if role >= Role.manager.rank() { fail calls.forbidden("A manager can't place a hold.") }
}

// ## Challenges

// Gives the newest first. A manager may see them all, and a producer those that they have a part
// in.
pub fn challenge_ids(db: State, user: User) -> List<Text> {
  if is_manager(user) { return db.challenges.all().reversed().keys() }
  db.challenges.all_with_key(it => it.producer, user.id).reversed().keys()
}

// Lets a production answer a challenge that was put to it.
pub fn challenge_to(db: State, holder: Holder, id: Str) -> Challenge {
  if db.challenges.get(id) is some(saved) and saved.was_put_to(holder) { return saved }

  fail calls.not_found("There's no such challenge for you to answer.")
}
