// A producer's own productions.
import calls { Edit }
import unicode
import server/backend { Tx, User }
import ./access
import ./day { Holder }
import ./state { Production, State }

pub type Title = state.Title
pub data OwnProduction { key id: Text, title: Title }

pub fn own(db: State, user: User) -> List<OwnProduction> {
  access.own_production_ids(db, user).filter_map(id => {
    access.production(db, user, id).map(found => OwnProduction { id, title: found.title })
  })
}

export query mine(user: User, db: State) -> List<OwnProduction> { own(db, user) }

export mutation add(user: User, edit db: State, edit tx: Tx, title: Title) -> Text {
  // The title isn't copied to anywhere that a rival could read it.
  claim if succeeds { db.differs_only_in_production(old db, result) }

  access.check_may_produce(user)
  id = tx.new_id()
  check_title_is_free(db, user, id, title)
  if db.holder(id) is not none { panic("an id is never given out twice") }
  db.put_production(Holder { production_id: id, producer_id: tx.user_id }, Production { title })
  id
}

export mutation rename(
  user: User,
  edit db: State,
  edit tx: Tx,
  id: Text,
  change: Edit<Title>,
) -> Title {
  claim db.differs_only_in_production(old db, id)

  holder = access.own_holder(db, tx.user_id, id)
  saved = access.production(db, user, id) else fail access.not_yours()
  title = change.over(saved.title)
  check_title_is_free(db, user, id, title)
  db.put_production(holder, Production { title })
  title
}

// Only the producer's own titles count. Refusing a rival's would give it away.
fn check_title_is_free(db: State, user: User, id: Str, title: Str) {
  wanted = unicode.name_key(title)
  if own(db, user).any(other => other.id != id and unicode.name_key(other.title) == wanted) {
    fail calls.invalid("You already have a production with that title.")
  }
}
