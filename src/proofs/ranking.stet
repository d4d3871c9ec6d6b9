// Why the indexes' counts add up to the number of players who are ahead.
part of ranking

proof fn one_more_flip(state: State, day: Date, flips: Size) {
  claim players_ahead(state, day, flips + 1, 0)
    == players_ahead(state, day, flips, 0)
      + state.entries.rows_with(it => it.flips, (day, flips)).size()

  added = state.entries.rows_with(it => it.flips, (day, flips))
  prove every key: (Text, Date) {
    added.has(key)
      == (key.1 == day and state.entries.row(key) is some(entry) and entry.score().flips == flips)
  } by {
    if state.entries.row(key) is some(entry) { is_under_flips(state, key, entry) }
  }

  grows_by(
    state.entries.contents().keys(),
    key => beats(state, key, day, flips, 0),
    key => beats(state, key, day, flips + 1, 0),
    added.keys(),
  )
}

proof fn one_more_tool_change(state: State, day: Date, flips: Size, tool_changes: Size) {
  claim players_ahead(state, day, flips, tool_changes + 1)
    == players_ahead(state, day, flips, tool_changes)
      + state.entries.rows_with(it => it.counts, (day, flips, tool_changes)).size()

  added = state.entries.rows_with(it => it.counts, (day, flips, tool_changes))
  prove every key: (Text, Date) {
    added.has(key)
      == (key.1 == day
        and state.entries.row(key) is some(entry)
        and entry.score() == Score { flips, tool_changes })
  } by {
    if state.entries.row(key) is some(entry) { is_under_counts(state, key, entry) }
  }

  grows_by(
    state.entries.contents().keys(),
    key => beats(state, key, day, flips, tool_changes),
    key => beats(state, key, day, flips, tool_changes + 1),
    added.keys(),
  )
}

proof fn is_under_flips(state: State, key: (Text, Date), entry: Entry) {
  require state.entries.row(key) == some(entry)
  claim state.entries.rows_with(it => it.flips, (key.1, entry.score().flips)).has(key)
}

proof fn is_under_counts(state: State, key: (Text, Date), entry: Entry) {
  require state.entries.row(key) == some(entry)
  claim state.entries
    .rows_with(it => it.counts, (key.1, entry.score().flips, entry.score().tool_changes))
    .has(key)
}

// `wider` passes what `narrower` does, and the `added` items besides.
proof fn grows_by<T: Exact>(all: [T], narrower: fn(T) -> Bool, wider: fn(T) -> Bool, added: [T]) {
  require all.all_distinct(it => it), added.all_distinct(it => it)
  require every item in added { all.has(item) and not narrower(item) }
  require every item in all { wider(item) == (narrower(item) or added.has(item)) }
  claim all.count(wider) == all.count(narrower) + added.size

  among = all.filter(it => added.has(it))
  pigeonhole(added, it => it, among)
  pigeonhole(among, it => it, added)
}
