// Who is reading, and what they're told of who wrote something. A name says where a hiker has been,
// and many walk alone, so it's hidden however old its report or directions are. Those tables are
// private, and other modules get their rows only from the access_*.stet files, which build on this.
part of state

// Whoever is reading the guide. Only this module can make one, so a query can't read as someone
// else. A visitor has no id.
pub check Viewer { id: Text?, is_steward: Bool }

pub fn State.viewer(self, user: User?) -> Viewer {
  is_steward = user is some(known) and roles.is_steward(known.role)
  Viewer { id: user?.id, is_steward }
}

// `name` is none if the viewer may not know it. Names may repeat, so a steward also gets the
// account.
pub data Byline { name: Text?, is_mine: Bool, account_id: Text? }

fn State.byline(self, viewer: Viewer, author_id: Str) -> Byline {
  claim result.is_mine == (viewer.id == author_id)
  claim if viewer.is_steward or result.is_mine {
    result.name == @names.row(author_id)
  } else {
    result.name is none
  }

  claim if viewer.is_steward { result.account_id == author_id } else { result.account_id is none }

  is_mine = viewer.id == author_id
  Byline {
    name: if is_mine or viewer.is_steward { @names.get(author_id) } else { none },
    is_mine,
    account_id: if viewer.is_steward { author_id } else { none },
  }
}

// An id says what time its row was made, so it's only for those who can act on the row.
fn Viewer.id_to_show(self, id: Str, author_id: Str) -> Text? {
  if @is_steward or @id == author_id { id } else { none }
}

// The highest rank comes first. Of two that rank the same, the later does.
fn ids_from_latest<Rank: Ordered + Copy>(ranked: [(Rank, Text)]) -> List<Text> {
  claim every id in result {
    any it in ranked { it.1 == id }
  }

  ranked.sorted_by(it => it.0).reversed().map(it => it.1)
}

fn State.check_is_open(self, source_id: Str) {
  source = @sources.get(source_id) else fail calls.not_found("There's no such source.")
  if source.is_retired {
    fail calls.invalid("A steward has retired {source.name} from the guide.")
  }
}
