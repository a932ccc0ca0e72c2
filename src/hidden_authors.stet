// What someone mustn't be able to tell apart. privacy.stet proves that they can't. This doesn't use
// Viewer or `byline`, or a mistake there would change the rule along with the code.
part of state

// The two are the same, apart from who wrote any reports and directions whose authors are hidden
// from this user, and how many reports anyone else has added.
pub spec fn State.looks_like(self, other: State, user: User?) -> Bool {
  @differs_only_in_authors(other)
    and (if user is some(known) {
      every day: time.Date {
        @reports_added.row((known.id, day)) == other.reports_added.row((known.id, day))
      }
    })
    and (every id: Text {
      if @reports.row(id) is some(ours) and other.reports.row(id) is some(theirs) {
        may_swap(ours.author_id, theirs.author_id, user)
      }
    })
    and every id: Text {
      if @directions.row(id) is some(ours) and other.directions.row(id) is some(theirs) {
        may_swap(ours.author_id, theirs.author_id, user)
      }
    }
}

// Every author is hidden from a visitor, and every other from a hiker.
spec fn may_swap(ours: Str, theirs: Str, user: User?) -> Bool {
  known = user else return true
  ours == theirs or (known.role < Role.steward.rank() and known.id != ours and known.id != theirs)
}

pub spec fn State.differs_only_in_authors(self, other: State) -> Bool {
  identical(@names, other.names)
    and identical(@trail, other.trail)
    and identical(@sources, other.sources)
    and identical(@set_aside, other.set_aside)
    and (every id: Text {
      unsigned_report(@reports.row(id)) == unsigned_report(other.reports.row(id))
    })
    and every id: Text {
      unsigned_directions(@directions.row(id)) == unsigned_directions(other.directions.row(id))
    }
}

spec fn unsigned_report(row: Report?) -> Report? { Report { ..try row, author_id: "" } }

spec fn unsigned_directions(row: Directions?) -> Directions? {
  Directions { ..try row, author_id: "" }
}
