// A producer's record of what has happened to their holds.
import calls
import server/backend { Tx, User }
import ../share/happening { Happening }
import ../share/named_days { NamedDays }
import ./access
import ./stages
import ./state { Notice, State }

pub data Entry {
  key id: Text,
  what: Happening,
  production_id: Text,
  title: Text,
  stages: List<NamedDays>,
  at: Moment,
  is_unread: Bool,
}

// `next` is what to pass as `before` for the following page, if there is one.
pub data EntryPage { entries: List<Entry>, next: Text? }

const page_size = 30

// Gives the newest first.
export query list(user: User, db: State, before: Text?) -> EntryPage {
  newest_first = db.notices.all().under(user.id).reversed()
  page =
    newest_first.page(before else "", page_size, (key, notice) => entry(db, user, key.1, notice))
  EntryPage { entries: page.items, next: page.next }
}

fn entry(db: State, user: User, id: Str, notice: Notice) -> Entry {
  Notice { hold, what, at, is_unread } = notice
  Entry {
    id,
    what,
    production_id: hold.holder.production_id,
    title: access.title(db, user, hold.holder),
    stages: stages.named(db, hold),
    at,
    is_unread,
  }
}

export query unread_count(user: User, db: State) -> Int {
  db.notices.count_by(it => it.unread, user.id)
}

// `newest_seen` keeps this from marking one that came after the screen was drawn.
export mutation mark_read(edit db: State, edit tx: Tx, newest_seen: Text) {
  if not db.notices.has((tx.user_id, newest_seen)) {
    fail calls.not_found("There's no such notice.")
  }

  for key in db.notices.all_with_key(it => it.unread, tx.user_id).keys() {
    if key.1 <= newest_seen {
      _ = db.notices.update(key, notice => { notice.is_unread = false })
    }
  }
}
