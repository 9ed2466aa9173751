// A producer's own productions.
import calls { Edit }
import unicode
import server/backend { Tx, User }
import server/private_rows { Private }
import ./access
import ./state { Production, State }

pub type Title = state.Title
pub data OwnProduction { key id: Text, title: Title }

pub fn own(db: State, user: User) -> List<OwnProduction> {
  access.own_production_ids(db, user).filter_map(id => {
    access.production(db, user, id).map(found => OwnProduction { id, title: found.title })
  })
}

export query mine(user: User, db: State) -> List<OwnProduction> { own(db, user) }

export mutation add(user: User, edit db: State, edit tx: Tx, title: Title) -> Text {
  access.check_may_produce(user)
  id = tx.new_id()
  check_title_is_free(db, user, id, title)
  db.productions.insert(id, Private(tx.user_id, Production { title }))
  id
}

export mutation rename(
  user: User,
  edit db: State,
  edit tx: Tx,
  id: Text,
  change: Edit<Title>,
) -> Title {
  holder = access.own_holder(db, tx.user_id, id)
  saved = access.production(db, user, id) else fail access.not_yours()
  title = change.over(saved.title)
  check_title_is_free(db, user, id, title)
  db.productions.put(id, Private(holder.producer_id, Production { title }))
  title
}

// Only the producer's own titles count. Refusing a rival's would give it away.
fn check_title_is_free(db: State, user: User, id: Str, title: Str) {
  wanted = unicode.name_key(title)
  if own(db, user).any(other => other.id != id and unicode.name_key(other.title) == wanted) {
    fail calls.invalid("You already have a production with that title.")
  }
}
