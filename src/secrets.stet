// Titles and people's names. Their tables are private, so other modules only reach them through
// this file, and main.stet claims that only access.stet calls the two functions that return one.
part of state

pub fn State.holder(self, production_id: Str) -> Holder? {
  claim result?.producer_id == @productions.row(production_id)?.owner
  claim if result is some(found) { found.production_id == production_id }

  @productions.get(production_id).map(stored => Holder { production_id, producer_id: stored.owner })
}

pub fn State.production_ids(self, producer_id: Str) -> List<Text> {
  claim every id: Text {
    result.has(id) == (@productions.row(id)?.owner == producer_id)
  }

  claim every i in 1..result.size { result[i - 1] < result[i] }

  @productions.all_with_key(it => it.producer, producer_id).keys()
}

pub fn State.read_production(self, id: Str) -> Production? {
  stored = try @productions.get(id)
  stored.read(private_rows.read_as(stored.owner))
}

pub fn State.put_production(edit self, holder: Holder, production: Production) {
  @productions.put(holder.production_id, Private(holder.producer_id, production))
}

pub fn State.read_name(self, user_id: Str) -> Text? { @names.get(user_id) }

pub fn State.put_name(edit self, user_id: Str, name: UserName) { @names.put(user_id, name) }

pub fn State.remove_name(edit self, user_id: Str) { @names.remove(user_id) }

// ## Proofs

// Whether two States have the same productions with the same producers, and the same title and name
// for this user. Any other title or name may differ.
spec fn differ_only_in_rivals(one: State, other: State, user_id: Text) -> Bool {
  identical(one.names.row(user_id), other.names.row(user_id)) and every id: Text {
    (row, other_row) = (one.productions.row(id), other.productions.row(id))
    row?.owner == other_row?.owner and (row?.owner != user_id or identical(row, other_row))
  }
}

// These are all the ways to read the two tables, and each gives a producer the same answer whatever
// their rivals are called. So no count, order or refusal that's worked out from them can differ.
pub proof fn rivals_make_no_difference(one: State, other: State, user: User, id: Text) {
  require user.role < Role.manager.rank() and differ_only_in_rivals(one, other, user.id)
  claim identical(access.production(one, user, id), access.production(other, user, id))
  claim access.name(one, user, id) == access.name(other, user, id)
  claim one.holder(id) == other.holder(id)
  claim one.production_ids(id) == other.production_ids(id)

  (ids, other_ids) = (one.production_ids(id), other.production_ids(id))
  same_members_sorted(ids, other_ids, (a, b) => a < b)
}

// Whether nothing has changed but this one production.
pub spec fn State.differs_only_in_production(self, before: State, id: Text) -> Bool {
  identical(self, State { ..before, productions: @productions })
    and @productions.differs_only_at(before.productions, id)
}
