// Proves that no reply tells a visitor who wrote anything, or tells a hiker who else did. Nothing
// calls this code. Add a lemma for each new export that takes `db` and isn't for stewards.
import calls { Edit, Seen }
import server/backend { Now, Tx, User }
import ../share/water { Sighting }
import ./account
import ./directions
import ./guide
import ./reports
import ./roles { Role }
import ./seasons { Year }
import ./state { DirectionsText, State }
import ./trail

// A refusal could give a name away too, so it's compared like any other reply.
type Outcome<T, E> = replied(T) | refused(E)

fn outcome<T, E>(call: fn() -> T fails E) -> Outcome<T, E> {
  :replied(call() catch refusal { return :refused(refusal) })
}

pub fn guide_hides_authors(db: State, other: State, now: Now) -> ProofOnly<Bool> fails nothing {
  proved require db.differs_only_in_authors(other)
  claim result

  (ours, theirs) = (outcome(() => guide.whole(now, db)), outcome(() => guide.whole(now, other)))
  proof guide.same_sources(db, other)
  proof_only(identical(ours, theirs))
}

pub fn source_page_hides_authors(db: State, other: State, now: Now, id: Text) -> ProofOnly<Bool>
    fails nothing {
  proved require db.differs_only_in_authors(other)
  claim result

  (ours, theirs) =
    (outcome(() => guide.source(now, db, id)), outcome(() => guide.source(now, other, id)))
  if ours is :replied(_) {
    proof guide.same_page(db, other, now, id)
  }

  proof_only(identical(ours, theirs))
}

pub fn seasons_hide_authors(db: State, other: State, now: Now, year: Year?) -> ProofOnly<Bool>
    fails nothing {
  proved require db.differs_only_in_authors(other)
  claim result

  (ours, theirs) =
    (outcome(() => seasons.chart(now, db, year)), outcome(() => seasons.chart(now, other, year)))
  proof guide.same_sources(db, other)
  proof_only(identical(ours, theirs))
}

pub fn reports_hide_authors(
  db: State,
  other: State,
  user: User?,
  id: Text,
  page: Int,
) -> ProofOnly<Bool> fails nothing {
  proved require db.looks_like(other, user)
  claim result

  (ours, theirs) = (
    outcome(() => reports.on_source(user, db, id, page)),
    outcome(() => reports.on_source(user, other, id, page)),
  )
  proof state.same_reports(db, other, user, db.viewer(user), id, page)
  proof_only(identical(ours, theirs))
}

pub fn newest_reports_hide_authors(db: State, other: State, user: User?) -> ProofOnly<Bool>
    fails nothing {
  proved require db.looks_like(other, user)
  claim result

  (ours, theirs) =
    (outcome(() => reports.newest(user, db)), outcome(() => reports.newest(user, other)))
  proof state.same_whats_new_rows(db, other, user, db.viewer(user))
  proof_only(identical(ours, theirs))
}

// If two lists have the same rows, they have them in the same order. So that order says nothing of
// when their reports came in, or from whom, that the rows themselves don't.
pub fn newest_reports_hide_arrivals(db: State, other: State, user: User?) -> ProofOnly<Bool>
    fails nothing {
  proved require not (user is some(known) and known.role >= Role.steward.rank())
  claim result

  ours = reports.newest(user, db).rows catch _ { return proof_only(false) }
  theirs = reports.newest(user, other).rows catch _ { return proof_only(false) }
  proof state.same_order(db, other, db.viewer(user))
  proof_only(not is_permutation(ours, theirs) or identical(ours, theirs))
}

pub fn own_reports_hide_authors(db: State, other: State, user: User, now: Now) -> ProofOnly<Bool>
    fails nothing {
  proved require db.looks_like(other, user)
  claim result

  (ours, theirs) =
    (outcome(() => reports.mine(user, now, db)), outcome(() => reports.mine(user, now, other)))
  proof state.same_own_reports(db, other, user, db.viewer(user))
  proof_only(identical(ours, theirs))
}

pub fn directions_hide_authors(db: State, other: State, user: User?, id: Text) -> ProofOnly<Bool>
    fails nothing {
  proved require db.looks_like(other, user)
  claim result

  (ours, theirs) = (
    outcome(() => directions.to_source(user, db, id)),
    outcome(() => directions.to_source(user, other, id)),
  )
  proof state.same_directions(db, other, user, db.viewer(user), id)
  proof_only(identical(ours, theirs))
}

pub fn other_queries_hide_authors(
  db: State,
  other: State,
  user: User?,
  hiker: User,
  now: Now,
) -> ProofOnly<Bool> fails nothing {
  proved require db.differs_only_in_authors(other)
  claim result

  ours = (
    outcome(() => trail.details(db)),
    outcome(() => trail.today(now, db)),
    outcome(() => account.me(user, db)),
    outcome(() => account.my_name(hiker, db)),
  )
  theirs = (
    outcome(() => trail.details(other)),
    outcome(() => trail.today(now, other)),
    outcome(() => account.me(user, other)),
    outcome(() => account.my_name(hiker, other)),
  )
  proof_only(identical(ours, theirs))
}

// ## Changes
// Each of the two runs has its own transaction, and those start out identical.

spec fn is_asked_by(tx: Tx, user: User) -> Bool { tx.user_id == user.id and tx.role == user.role }

pub fn adding_a_report_hides_authors(
  edit db: State,
  edit other: State,
  edit tx: Tx,
  edit other_tx: Tx,
  user: User,
  source_id: Text,
  sighting: Sighting,
) -> ProofOnly<Bool> fails nothing {
  proved require db.looks_like(other, user) and identical(tx, other_tx) and is_asked_by(tx, user)
  claim result

  proof state.same_visit(db, other, user, source_id, sighting.day)
  ours = outcome(() => reports.add(user, edit db, edit tx, source_id, sighting))
  theirs = outcome(() => reports.add(user, edit other, edit other_tx, source_id, sighting))
  proof_only(identical(ours, theirs))
}

pub fn editing_a_report_hides_authors(
  edit db: State,
  edit other: State,
  edit tx: Tx,
  edit other_tx: Tx,
  user: User,
  id: Text,
  change: Edit<Sighting>,
) -> ProofOnly<Bool> fails nothing {
  proved require db.looks_like(other, user) and identical(tx, other_tx) and is_asked_by(tx, user)
  claim result

  ours = outcome(() => reports.update(user, edit db, edit tx, id, change))
  theirs = outcome(() => reports.update(user, edit other, edit other_tx, id, change))
  proof_only(identical(ours, theirs))
}

pub fn deleting_a_report_hides_authors(
  edit db: State,
  edit other: State,
  edit tx: Tx,
  edit other_tx: Tx,
  user: User,
  id: Text,
  seen: Seen<Sighting>,
) -> ProofOnly<Bool> fails nothing {
  proved require db.looks_like(other, user) and identical(tx, other_tx) and is_asked_by(tx, user)
  claim result

  ours = outcome(() => reports.delete(user, edit db, edit tx, id, seen))
  theirs = outcome(() => reports.delete(user, edit other, edit other_tx, id, seen))
  proof_only(identical(ours, theirs))
}

pub fn adding_directions_hides_authors(
  edit db: State,
  edit other: State,
  edit tx: Tx,
  edit other_tx: Tx,
  user: User,
  source_id: Text,
  text: DirectionsText,
) -> ProofOnly<Bool> fails nothing {
  proved require db.looks_like(other, user) and identical(tx, other_tx) and is_asked_by(tx, user)
  claim result

  ours = outcome(() => directions.add(user, edit db, edit tx, source_id, text))
  theirs = outcome(() => directions.add(user, edit other, edit other_tx, source_id, text))
  proof_only(identical(ours, theirs))
}

pub fn editing_directions_hides_authors(
  edit db: State,
  edit other: State,
  edit tx: Tx,
  edit other_tx: Tx,
  user: User,
  id: Text,
  change: Edit<DirectionsText>,
) -> ProofOnly<Bool> fails nothing {
  proved require db.looks_like(other, user) and identical(tx, other_tx) and is_asked_by(tx, user)
  claim result

  ours = outcome(() => directions.update(user, edit db, edit tx, id, change))
  theirs = outcome(() => directions.update(user, edit other, edit other_tx, id, change))
  proof_only(identical(ours, theirs))
}

pub fn deleting_directions_hides_authors(
  edit db: State,
  edit other: State,
  edit tx: Tx,
  edit other_tx: Tx,
  user: User,
  id: Text,
  seen: Seen<DirectionsText>,
) -> ProofOnly<Bool> fails nothing {
  proved require db.looks_like(other, user) and identical(tx, other_tx) and is_asked_by(tx, user)
  claim result

  ours = outcome(() => directions.delete(user, edit db, edit tx, id, seen))
  theirs = outcome(() => directions.delete(user, edit other, edit other_tx, id, seen))
  proof_only(identical(ours, theirs))
}
