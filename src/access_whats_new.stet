// The reports that came in last, from the whole trail.
part of state

const most_listed = 50

pub data WhatsNewRow {
  report: ShownReport,
  source_name: Text,
  marker: Marker,
  came_in_on: time.Date,
  came_in_at: time.TimeOfDay?,  // Only its author and stewards get this.
}

// Only a steward gets them as they came in, since that order shows a hiker's walk.
pub fn State.whats_new_rows(self, viewer: Viewer) -> List<WhatsNewRow> {
  rows = @by_arrival(viewer)
  if viewer.is_steward { rows } else { in_public_order(rows) }
}

// The newest comes first.
fn State.by_arrival(self, viewer: Viewer) -> List<WhatsNewRow> {
  @newest_ids().map(id => @whats_new_row(viewer, id))
}

fn in_public_order(rows: [WhatsNewRow]) -> List<WhatsNewRow> {
  claim is_permutation(result, rows)
  claim every i in 0..result.size {
    every j in i + 1..result.size { public_rank(result[i]) <= public_rank(result[j]) }
  }

  rows.sorted_by(public_rank)
}

// Ranks compare field by field, and the lowest is listed first. Rows only tie if they look the
// same, or they'd be left in the order that they came in.
data PublicRank {
  minus_day_came_in: Int,  // Each day's number is negated, so that later days come first.
  marker: Marker,
  source_id: Text,  // At one marker, the guide lists sources by their ids too.
  minus_day_seen: Int,
  is_flowing: Bool,
  note: Text,
  is_set_aside: Bool,
  reason: Text,
  is_someone_elses: Bool,
  own_id: Text,
}

PublicRank is Ordered

fn public_rank(row: WhatsNewRow) -> PublicRank {
  ShownReport { id, source_id, sighting, set_aside, .. } = row.report
  PublicRank {
    minus_day_came_in: -row.came_in_on.day_number(),
    marker: row.marker,
    source_id,
    minus_day_seen: -sighting.day.day_number(),
    is_flowing: sighting.flow is :flowing,
    note: sighting.note,
    is_set_aside: set_aside is not none,
    reason: set_aside else "",
    is_someone_elses: id is none,
    own_id: id else "",
  }
}

// There's one row for each of the newest reports, in the order that this user is to get them.
pub spec fn State.has_as_newest(self, user: User?, rows: [WhatsNewRow]) -> Bool {
  if user is some(known) and known.role >= Role.steward.rank() {
    return @has_by_arrival(user, rows)
  }

  (any arrived: List<WhatsNewRow> {
    @has_by_arrival(user, arrived) and is_permutation(rows, arrived)
  })
    and every i in 0..rows.size {
      every j in i + 1..rows.size { may_come_before(rows[i], rows[j]) }
    }
}

spec fn may_come_before(row: WhatsNewRow, other: WhatsNewRow) -> Bool {
  (came_in, other_came_in) = (row.came_in_on.day_number(), other.came_in_on.day_number())
  if came_in != other_came_in { return came_in > other_came_in }
  if row.marker != other.marker { return row.marker < other.marker }
  if row.report.source_id != other.report.source_id {
    return row.report.source_id < other.report.source_id
  }

  row.report.sighting.day.day_number() >= other.report.sighting.day.day_number()
}

// The newest comes first, and each row says what's saved now.
spec fn State.has_by_arrival(self, user: User?, rows: [WhatsNewRow]) -> Bool {
  ids = @newest_ids()
  rows.size == ids.size and every i, row in rows { @is_row_for(user, row, ids[i]) }
}

spec fn State.is_row_for(self, user: User?, row: WhatsNewRow, id: Str) -> Bool {
  report = @reports.row(id) else return false
  source = @sources.row(report.source_id) else return false
  may_know =
    user is some(known) and (known.id == report.author_id or known.role >= Role.steward.rank())
  row.report.source_id == report.source_id
    and row.source_name == source.name
    and row.marker == source.marker
    and says(report, row.report.sighting)
    and row.report.set_aside == @set_aside.row(id)
    and (row.report.id is not none) == may_know
    and (row.came_in_at is not none) == may_know
}

spec fn State.may_be_listed(self, id: Str) -> Bool {
  @reports.row(id) is some(report) and @sources.row(report.source_id)?.is_retired == false
}

// Ids sort in the order that their reports came in. Going back through the whole table could mean
// passing any number on retired sources, so this takes the last few from each of the others.
fn State.newest_ids(self) -> List<Text> {
  claim result.size <= 50 and result.strictly_sorted((a, b) => a > b)
  claim every id in result { @may_be_listed(id) }

  // A report is only left out for 50 that came in later.
  claim every id: Text {
    if @may_be_listed(id) and not result.has(id) { result.size == 50 and id < result[49] }
  }

  found = @newest_ids_on_each()
  ids = newest_first(found)
  prove every id: Text {
    if @may_be_listed(id) and not ids.has(id) { ids.size >= 50 and id < ids[49] }
  } by {
    if @may_be_listed(id) and not ids.has(id) and @reports.row(id) is some(report) {
      is_no_older(ids, @newest_ids_on(report.source_id), 49)
    }
  }

  ids[..min(ids.size, most_listed)]
}

fn newest_first(ids: [Text]) -> List<Text> {
  proved require ids.all_distinct(id => id)
  claim result.strictly_sorted((a, b) => a > b)
  claim every id: Text { result.has(id) == ids.has(id) }

  ids.sorted().reversed()
}

fn State.newest_ids_on_each(self) -> List<Text> {
  claim result.all_distinct(id => id)
  claim every id in result { @may_be_listed(id) }
  claim every source_id: Text {
    if @sources.row(source_id)?.is_retired == false { @are_newest_among(source_id, result) }
  }

  source_ids = @sources.all().keys()
  var found = List<Text>()
  for done, source_id in source_ids {
    invariant found.all_distinct(id => id)
    invariant every id in found {
      @may_be_listed(id) and any i in 0..done { @reports.row(id)?.source_id == source_ids[i] }
    }

    invariant every i in 0..done {
      @is_retired(source_ids[i]) or @are_newest_among(source_ids[i], found)
    }

    if not @is_retired(source_id) { found.append(@newest_ids_on(source_id)) }
  }

  found
}

spec fn State.are_newest_among(self, source_id: Str, ids: [Text]) -> Bool {
  @newest_ids_on(source_id) returns _ and every id in @newest_ids_on(source_id) { ids.has(id) }
}

fn State.newest_ids_on(self, source_id: Str) -> List<Text> {
  claim result.size <= 50 and result.strictly_sorted((a, b) => a > b)
  claim every id in result { @reports.row(id)?.source_id == source_id }
  claim every id: Text {
    if @reports.row(id)?.source_id == source_id and not result.has(id) {
      result.size == 50 and id < result[49]
    }
  }

  @reports.all_with_key(it => it.source, source_id).reversed().limit(most_listed).keys()
}

fn State.whats_new_row(self, viewer: Viewer, id: Str) -> WhatsNewRow {
  report = @shown_report(viewer, id)
  source = @sources.get(report.source_id) else panic("a source is never deleted")
  came_in = @on_trail(made_at(id))
  WhatsNewRow {
    report,
    source_name: source.name,
    marker: source.marker,
    came_in_on: came_in.date,
    // The time is no more secret than the id that it's read from, and no less.
    came_in_at: if report.id is not none { came_in.time } else { none },
  }
}

// An id from `Tx.new_id` begins with the microseconds since 1970, in hex.
fn made_at(id: Str) -> Moment {
  micros = id.first_bytes(14).parse_digits(16) else panic("an id begins with its time")
  Moment.from_ms(micros / 1_000)
}

// In a list that has all of another's ids, each place holds one that's at least as new.
proof fn is_no_older(all: [Text], part: [Text], at: Int) {
  require all.strictly_sorted((a, b) => a > b) and part.strictly_sorted((a, b) => a > b)
  require 0 <= at < part.size and every id in part { all.has(id) }
  claim at < all.size and all[at] >= part[at]

  if at > 0 { is_no_older(all, part, at - 1) }
}
