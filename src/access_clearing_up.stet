// Clearing up after a disabled account, whose rows are in the private tables.
part of state

// An account's reports that still count, and its sets of directions.
pub data Leftovers { reports: Int, directions: Int }

pub fn State.left_by(self, _: Staff, author_id: Str) -> Leftovers {
  Leftovers {
    reports: @counted_ids_by(author_id).size,
    directions: @directions_ids_by(author_id).size,
  }
}

pub fn State.clear_up(
  edit self,
  staff: Staff,
  tx: Tx,
  author_id: Str,
  seen: Seen<Leftovers>,
  reason: Reason,
) {
  claim succeeds
    == (tx.members.get(author_id)?.disabled == true
      and seen.value == (old self).left_by(staff, author_id))
  claim identical(@reports, old @reports)
  claim if succeeds {
    every id: Text {
      if @reports.row(id)?.author_id == author_id and (old @set_aside).row(id) is none {
        @set_aside.row(id) == reason
      } else {
        @set_aside.row(id) == (old @set_aside).row(id)
      }
    }
  }

  claim if succeeds {
    every id: Text {
      if (old @directions).row(id)?.author_id == author_id {
        @directions.row(id) is none
      } else {
        @directions.row(id) == (old @directions).row(id)
      }
    }
  }

  member = tx.members.get(author_id) else fail calls.not_found("There's no such account.")
  if not member.disabled {
    fail calls.invalid("Disable this account before you clear up after it.")
  }

  seen.check_unchanged(@left_by(staff, author_id))
  for id in @counted_ids_by(author_id) { @set_aside.put(id, reason) }
  for id in @directions_ids_by(author_id) { @directions.remove(id) }
}

fn State.counted_ids_by(self, author_id: Str) -> List<Text> {
  claim every id: Text {
    result.has(id) == (@reports.row(id)?.author_id == author_id and @set_aside.row(id) is none)
  }

  @report_ids_by(author_id).filter(id => not @set_aside.has(id))
}

fn State.directions_ids_by(self, author_id: Str) -> List<Text> {
  claim every id: Text {
    result.has(id) == (@directions.row(id)?.author_id == author_id)
  }

  @directions.all_with_key(it => it.author, author_id).keys()
}
