// Steps toward privacy.stet: each way of reading the private tables gives the same rows in two
// States that look alike.
part of state

spec fn Viewer.is_of(self, user: User?) -> Bool {
  @id == user?.id and @is_steward == (user is some(known) and known.role >= Role.steward.rank())
}

proof fn same_report_ids(db: State, other: State, source_id: Str) {
  require db.differs_only_in_authors(other)
  claim identical(db.report_ids_on(source_id), other.report_ids_on(source_id))

  same_members_sorted(db.report_ids_on(source_id), other.report_ids_on(source_id), (a, b) => a < b)
}

pub proof fn same_history(db: State, other: State, source_id: Str) {
  require db.differs_only_in_authors(other)
  require db.history(source_id) returns _ and other.history(source_id) returns _
  claim identical(db.history(source_id), other.history(source_id))

  same_report_ids(db, other, source_id)
  spec ids = db.counted_ids(source_id)
  prove identical(ids, other.counted_ids(source_id))
  map_same(ids, id => db.listed_report(id).reading(), id => other.listed_report(id).reading())
}

proof fn same_shown_report(db: State, other: State, user: User?, viewer: Viewer, id: Text) {
  require db.looks_like(other, user) and viewer.is_of(user) and db.reports.row(id) is not none

  claim identical(db.shown_report(viewer, id), other.shown_report(viewer, id))
}

pub proof fn same_reports(
  db: State,
  other: State,
  user: User?,
  viewer: Viewer,
  source_id: Str,
  page: Int,
) {
  require db.looks_like(other, user) and viewer.is_of(user)

  require db.reports_on(viewer, source_id, page) returns _
    and other.reports_on(viewer, source_id, page) returns _

  claim identical(db.reports_on(viewer, source_id, page), other.reports_on(viewer, source_id, page))

  same_report_order(db, other, source_id)
  spec ids = db.report_ids_from_latest(source_id)
  prove every id in ids {
    identical(db.shown_report(viewer, id), other.shown_report(viewer, id))
  } by {
    same_shown_report(db, other, user, viewer, id)
  }
}

proof fn same_report_order(db: State, other: State, source_id: Str) {
  require db.differs_only_in_authors(other)
  require db.report_ids_from_latest(source_id) returns _
    and other.report_ids_from_latest(source_id) returns _
  claim identical(db.report_ids_from_latest(source_id), other.report_ids_from_latest(source_id))
  claim every id in db.report_ids_from_latest(source_id) { db.reports.row(id) is not none }

  same_report_ids(db, other, source_id)
  map_same(
    db.report_ids_on(source_id),
    id => (db.listed_report(id).reading().rank(), id),
    id => (other.listed_report(id).reading().rank(), id),
  )
}

pub proof fn same_whats_new_rows(db: State, other: State, user: User?, viewer: Viewer) {
  require db.looks_like(other, user) and viewer.is_of(user)
  require db.whats_new_rows(viewer) returns _ and other.whats_new_rows(viewer) returns _
  claim identical(db.whats_new_rows(viewer), other.whats_new_rows(viewer))

  same_newest_ids(db, other)
  spec ids = db.newest_ids()
  spec (ours, theirs) = (db.by_arrival(viewer), other.by_arrival(viewer))
  prove ours.size == ids.size and theirs.size == ids.size
  prove every i in 0..ids.size { identical(ours[i], theirs[i]) } by {
    same_shown_report(db, other, user, viewer, ids[i])
  }

  prove identical(ours, theirs)
}

pub proof fn same_order(db: State, other: State, viewer: Viewer) {
  require not viewer.is_steward
  require db.whats_new_rows(viewer) returns _ and other.whats_new_rows(viewer) returns _

  spec (ours, theirs) = (db.whats_new_rows(viewer), other.whats_new_rows(viewer))
  claim if is_permutation(ours, theirs) { identical(ours, theirs) }

  if is_permutation(ours, theirs) {
    only_copies_tie(other, viewer)
    permutation_has_same_items(theirs, other.by_arrival(viewer))
    permutation_sorted(ours, theirs, (a, b) => public_rank(a) < public_rank(b))
  }
}

proof fn only_copies_tie(db: State, viewer: Viewer) {
  require not viewer.is_steward and db.by_arrival(viewer) returns _

  spec rows = db.by_arrival(viewer)
  claim every a in rows {
    every b in rows { public_rank(a) != public_rank(b) or identical(a, b) }
  }
}

proof fn same_newest_ids(db: State, other: State) {
  require db.differs_only_in_authors(other)
  claim identical(db.newest_ids(), other.newest_ids())

  spec (ours, theirs) = (db.newest_ids(), other.newest_ids())
  prove every id in ours { theirs.has(id) } by { is_new_in_both(db, other, id) }
  prove every id in theirs { ours.has(id) } by { is_new_in_both(other, db, id) }
  same_members_sorted(ours, theirs, (a, b) => a > b)
}

// If it weren't, the other's 50 would all be newer, and would have pushed it off this list too.
proof fn is_new_in_both(db: State, other: State, id: Text) {
  require db.differs_only_in_authors(other) and db.newest_ids().has(id)
  claim other.newest_ids().has(id)

  spec (ours, theirs) = (db.newest_ids(), other.newest_ids())
  prove every it: Text { db.may_be_listed(it) == other.may_be_listed(it) }
  if not theirs.has(id) {
    prove theirs.size == 50 and id < theirs[49]
    prove every it in theirs { ours.has(it) }
    is_no_older(ours, theirs, 49)
  }
}

pub proof fn same_own_reports(db: State, other: State, user: User, viewer: Viewer) {
  require db.looks_like(other, user) and viewer.is_of(user)

  require db.own_reports(viewer) returns _ and other.own_reports(viewer) returns _

  claim identical(db.own_reports(viewer), other.own_reports(viewer))

  same_members_sorted(db.report_ids_by(user.id), other.report_ids_by(user.id), (a, b) => a < b)
  spec ids = db.report_ids_by(user.id)
  prove every id in ids {
    identical(db.shown_report(viewer, id), other.shown_report(viewer, id))
  } by {
    same_shown_report(db, other, user, viewer, id)
  }

  map_same(ids, id => db.shown_report(viewer, id), id => other.shown_report(viewer, id))
}

pub proof fn same_visit(db: State, other: State, user: User, source_id: Str, day: time.Date) {
  require db.looks_like(other, user)
  claim db.report_of_visit(source_id, user.id, day)
    == other.report_of_visit(source_id, user.id, day)
}

proof fn same_directions_order(db: State, other: State, source_id: Str) {
  require db.differs_only_in_authors(other)
  require db.directions_ids_from_latest(source_id) returns _
    and other.directions_ids_from_latest(source_id) returns _
  claim identical(
    db.directions_ids_from_latest(source_id),
    other.directions_ids_from_latest(source_id),
  )
  claim every id in db.directions_ids_from_latest(source_id) { db.directions.row(id) is not none }

  spec ids = db.directions_ids(source_id)
  same_members_sorted(ids, other.directions_ids(source_id), (a, b) => a < b)
  map_same(ids, id => (db.last_written(id), id), id => (other.last_written(id), id))
}

pub proof fn same_directions_texts(db: State, other: State, source_id: Str) {
  require db.differs_only_in_authors(other)
  require db.directions_texts(source_id) returns _ and other.directions_texts(source_id) returns _
  claim identical(db.directions_texts(source_id), other.directions_texts(source_id))

  same_directions_order(db, other, source_id)
}

pub proof fn same_directions(db: State, other: State, user: User?, viewer: Viewer, source_id: Str) {
  require db.looks_like(other, user) and viewer.is_of(user)

  require db.directions_to(viewer, source_id) returns _
    and other.directions_to(viewer, source_id) returns _

  claim identical(db.directions_to(viewer, source_id), other.directions_to(viewer, source_id))

  same_directions_order(db, other, source_id)
  map_same(
    db.directions_ids_from_latest(source_id),
    id => db.shown_directions(viewer, id),
    id => other.shown_directions(viewer, id),
  )
}
