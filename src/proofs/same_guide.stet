// Steps toward privacy.stet: the guide is the same whoever wrote what.
part of guide

proof fn same_watched(db: State, other: State, listed: ListedSource) {
  require db.differs_only_in_authors(other) and listed.is_as_saved(db)
  require watch(db, listed) returns _ and watch(other, listed) returns _
  claim identical(watch(db, listed), watch(other, listed))

  state.same_history(db, other, listed.id)
  state.same_directions_texts(db, other, listed.id)
}

pub proof fn same_sources(db: State, other: State) {
  require db.differs_only_in_authors(other)
  require watch_all(db) returns _ and watch_all(other) returns _
  claim identical(watch_all(db), watch_all(other))

  spec listed = sources.in_guide(db)
  prove identical(listed, sources.in_guide(other))
  prove watch_all(db).size == listed.size and watch_all(other).size == listed.size
  prove every i in 0..listed.size { identical(watch_all(db)[i], watch_all(other)[i]) } by {
    same_watched(db, other, listed[i])
  }
}

pub proof fn same_page(db: State, other: State, now: Now, id: Text) {
  require db.differs_only_in_authors(other)
  require source(now, db, id) returns _ and source(now, other, id) returns _
  claim identical(source(now, db, id), source(now, other, id))

  same_watched(db, other, sources.find(db, id))
  if is_open(db, id) { same_sources(db, other) }
}
