// What the server saves, and the rules that it follows. Rows are held in memory, and each change is
// synced to a log on disk before the reply is sent.
import server/members
import server/saved_state
import server/store
import ../share/markers { Marker, Unit }
import ../share/water { SourceKind }
import ./roles { Role }

// A form shows the message that follows each `where`.
pub type UserName = Text
  where not it.is_blank() and it.char_count() <= 100, "Enter a name of up to 100 characters."

pub type PlaceName = Text
  where not it.is_blank() and it.char_count() <= 80, "Enter a name of up to 80 characters."

pub type Note = Text where it.char_count() <= 500, "Keep this to 500 characters."

pub type TrailLength = Marker where it > 0, "Enter the trail's length, such as 84.5."

// The zone is an IANA name. It decides which day it is on the trail.
pub data Trail { name: PlaceName, length: TrailLength, unit: Unit, zone: Text }

pub data Source {
  name: PlaceName,
  marker: Marker,
  kind: SourceKind,
  description: Note,
  is_retired: Bool = false,
}

pub type State {
  // By user id. Show these to others, and not email addresses.
  pub names: store.Table<Text, UserName> = store.Table(),
  pub trail: Trail? = none,
  pub sources: store.Table<Text, Source> = store.Table(),  // by id
}

pub State is store.Tables

pub const database = saved_state.Database<State>.new()

// Users sign in with an email address that they've shown is theirs. Their session is in a cookie.
pub const store_options: saved_state.Options = saved_state.Options {
  members: members.Options {
    token_transport: :cookie,
    names: :confirmed_emails,
    // An admin who leaves can be removed by another, so any admin can demote or disable the rest.
    top_role: Role.admin.rank(),
  },
}

pub State is saved_state.Stored {
  keeps_members = true
  keeps_jobs = true
  staff_role = Role.steward.rank()  // The lowest rank for an export that takes `Staff`.

  // This runs after every change, whichever mutation, job or sign-up made it. If a rule is broken,
  // nothing is saved. state.tests breaks each one on purpose.
  fn rules(before: State, after: State, edit tx: saved_state.Tx) {
    State { names, trail, sources } = after
    is_steward = tx.role >= Role.steward.rank()

    only_own_name = names.all_changes(before.names, (member_id, _, _) => member_id == tx.user_id)
    tx.guard_rule("only a steward can set someone else's name", only_own_name or is_steward)

    tx.guard_rule("only a steward describes the trail", trail == before.trail or is_steward)

    stewards_keep_sources =
      sources.all_changes(before.sources, (_, _, source) => { is_steward and source is not none })
    tx.guard_rule("only a steward changes a source, and none is deleted", stewards_keep_sources)
  }

  // These hold of all the rows, so they're also tested when a new release starts.
  fn invariants(before: State, after: State, edit checks: saved_state.Checks) {
    State { trail, sources, .. } = after

    placed_on_trail =
      sources.all_new_values(before.sources, it => it.marker, it => after.reaches(it))
    still_on_trail =
      trail == before.trail or sources.all().values().all(it => after.reaches(it.marker))
    checks.guard_rule("every source is on the trail", placed_on_trail and still_on_trail)
  }
}

fn State.reaches(self, marker: Marker) -> Bool { @trail is some(trail) and marker <= trail.length }
