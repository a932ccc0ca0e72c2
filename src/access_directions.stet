// Who may see and change directions.
part of state

// Only their author and stewards get the id, and may delete them.
pub data ShownDirections { id: Text?, text: DirectionsText, day: time.Date, byline: Byline }

fn State.directions_ids(self, source_id: Str) -> List<Text> {
  claim every id: Text {
    result.has(id) == (@directions.row(id)?.source_id == source_id)
  }

  claim result.strictly_sorted((a, b) => a < b)

  @directions.all_with_key(it => it.source, source_id).keys()
}

fn State.listed_directions(self, id: Str) -> Directions {
  @directions.get(id) else panic("an index lists only saved rows")
}

// The most recently written comes first.
fn State.directions_ids_from_latest(self, source_id: Str) -> List<Text> {
  ids_from_latest(@directions_ids(source_id).map(id => (@last_written(id), id)))
}

fn State.last_written(self, id: Str) -> (Text, time.Date) {
  Directions { revision, day, .. } = @listed_directions(id)
  (revision, day)
}

const directions_in_guide = 2

// Anyone may read these.
pub fn State.directions_texts(self, source_id: Str) -> NewestDirections {
  claim result.texts.size <= 2

  ids = @directions_ids_from_latest(source_id)
  shown = ids[..min(ids.size, directions_in_guide)]
  NewestDirections { texts: shown.map(id => Text(@listed_directions(id).text)), total: ids.size }
}

pub fn State.directions_to(self, viewer: Viewer, source_id: Str) -> List<ShownDirections> {
  @directions_ids_from_latest(source_id).map(id => @shown_directions(viewer, id))
}

fn State.shown_directions(self, viewer: Viewer, id: Str) -> ShownDirections {
  Directions { author_id, text, day, .. } = @listed_directions(id)
  byline = @byline(viewer, author_id)
  ShownDirections { id: viewer.id_to_show(id, author_id), text, day, byline }
}

pub fn State.add_directions(edit self, edit tx: Tx, source_id: Str, text: DirectionsText) -> Text {
  @check_is_open(source_id)
  if @directions.find(it => it.writer, (source_id, tx.user_id)) is not none {
    fail calls.invalid("You've already given directions to this source. Edit those instead.")
  }

  (id, day) = (tx.new_id(), @today(tx.now))
  @directions.insert(id, Directions { source_id, author_id: tx.user_id, text, day, revision: id })
  id
}

pub fn State.change_directions(
  edit self,
  edit tx: Tx,
  id: Str,
  change: Edit<DirectionsText>,
) -> DirectionsText {
  saved = @find_directions(id)
  if saved.author_id != tx.user_id {
    fail calls.forbidden("You can only edit your own directions.")
  }

  text = change.over(saved.text)
  @directions.put(id, Directions { ..saved, text, day: @today(tx.now), revision: tx.new_id() })
  text
}

pub fn State.delete_directions(edit self, tx: Tx, id: Str, seen: Seen<DirectionsText>) {
  saved = @find_directions(id)
  if saved.author_id != tx.user_id and not roles.is_steward(tx.role) {
    fail calls.forbidden("You can only delete your own directions.")
  }

  seen.check_unchanged(saved.text)
  @directions.remove(id)
}

fn State.find_directions(self, id: Str) -> Directions {
  @directions.get(id) else fail calls.not_found("Those directions have been deleted.")
}
