import calls { Edit, Seen }
import server/access_test { Customer }
import server/scenarios { Reply, TestClient, anonymous, move_clock, wait }
import server/two_worlds
import ../share/water { seen }
import ./account { joined, signed_in }
import ./directions
import ./main { play }
import ./people { invited }
import ./reports { report }
import ./sources { add_spring, spring }
import ./trail { ridge_trail, trail_steward }

// This fails if a user can see or change what's another's, or use what's only for stewards. It
// finds each export by itself. The guide is meant for everyone, so its queries are listed as
// shared.
test "each route keeps users apart" with scenarios {
  set_time_limit(5m)
  access_test.run(play, set_up_users, [
    :shared("/_calls/account/join"),
    :shared("/_calls/reset/*"),
    :shared("/_calls/guide/*"),
    :shared("/_calls/seasons/chart"),
    :shared("/_calls/reports/on_source"),
    :shared("/_calls/reports/newest"),
    :shared_input("/_calls/reports/add", "source_id"),
    :shared("/_calls/directions/to_source"),
    :shared_input("/_calls/directions/add", "source_id"),
    :shared("/_calls/trail/details"),
    :shared("/_calls/trail/today"),
  ])
}

// The test above lets a `:shared` route send anything. These play a scene twice, changing only a
// secret, and fail if any route then sends an outsider something different.
test "nobody but a steward can tell which hiker wrote something, new or old" with scenarios {
  set_time_limit(5m)
  two_worlds.run(play, worlds => {
    (steward, ann, bo, cy) = (trail_steward(), joined("ann"), joined("bo"), invited("cy").0)
    oak = add_spring(steward, "Oak", 1.0)
    _ = worlds.secretly_either(
      owner: steward,
      outsiders: [cy, anonymous()],
      () => write_up_a_walk(ann, oak),
      () => write_up_a_walk(bo, oak),
    )
    make_remaining_calls(cy)
  })
}

test "nobody but a steward can look up what time a hiker wrote something" with scenarios {
  set_time_limit(5m)

  // These only say whether an id exists, to someone who already has it, and so has its time.
  by_id = [
    "POST /_calls/reports/update", "POST /_calls/reports/delete",
    "POST /_calls/directions/update", "POST /_calls/directions/delete",
  ]
  two_worlds.run(play, except: by_id, worlds => {
    (steward, ann, bo) = (trail_steward(), joined("ann"), invited("bo").0)
    oak = add_spring(steward, "Oak", 1.0)
    _ = worlds.secretly_either(
      owner: steward,
      outsiders: [bo, anonymous()],
      () => pass_by_after(1h, ann, oak),
      () => pass_by_after(2h, ann, oak),
    )
    make_remaining_calls(bo)
  })
}

// This leaves old directions, and reports of every age that were sent at once.
fn write_up_a_walk(hiker: TestClient, source_id: Str) -> Reply {
  reply = pass_by(hiker, source_id)
  move_clock(10 * 24h)
  for day in 2..=11 {
    _ = report(hiker, source_id, :dry, "2027-03-{day.zero_pad(2)}")
  }

  reply
}

// This takes three hours, whatever the delay.
fn pass_by_after(delay: Duration, hiker: TestClient, source_id: Str) -> Reply {
  wait(delay)
  reply = pass_by(hiker, source_id)
  wait(3h - delay)
  reply
}

fn pass_by(hiker: TestClient, source_id: Str) -> Reply {
  _ = hiker.send(Server.directions.add(source_id, "North."))
  hiker.post_call(Server.reports.add(source_id, seen(:flowing, "2027-03-01")))
}

// two_worlds can't make up arguments for these by itself.
fn make_remaining_calls(outsider: TestClient) {
  _ = outsider.post_call(Server.sources.add(spring("Elm", 2.0)))
  _ = outsider.post_call(Server.sources.add_pasted("2, Elm, spring"))
  _ = outsider.post_call(Server.trail.describe(Edit.of(none, some(ridge_trail()))))
}

// Neither kind of test guesses the old password. The change gives the user a new session.
fn after_changing_password(user: TestClient) -> TestClient {
  user.with_login(user.post_call(Server.account.change_password("a-password", "a-password")))
}

test "only a steward can tell what a hiker's email address is" with scenarios {
  set_time_limit(5m)
  two_worlds.run(play, worlds => {
    (admin, bo) = (signed_in("admin"), after_changing_password(invited("bo").0))
    _ = worlds.secretly_either(
      owner: admin,
      outsiders: [bo, anonymous()],
      () => admin.post_call(Server.people.invite("Ann", "ann@example.com", :hiker)),
      () => admin.post_call(Server.people.invite("Ann", "amy@example.com", :hiker)),
    )
    make_remaining_calls(bo)
  })
}

// List what a lower role may use after `except`, so that a route that's added later is refused too.
const only_for_admins = """
  /_calls/people/* except /_calls/people/list /_calls/people/invite /_calls/people/withdraw
  /_calls/people/set_disabled /_calls/people/left_by /_calls/people/clear_up
  """

// This is called for each of two users, on one server. If the test can't make an export work, it
// prints a line to add here, and a release waits for that.
fn set_up_users(name: Str) -> Customer {
  user = after_changing_password(joined(name))
  (signed_out, admin) = (joined("old-{name}"), signed_in("admin"))
  expect signed_out.post("/_calls/sign_out", "").status() == 204
  ((clerk, _), (leaver, leaver_id)) =
    (invited("clerk-{name}", :steward), invited("left-{name}", :steward))
  use_the_guide(user, add_spring(trail_steward(), "Oak", 1.0))
  Customer {
    people: [user],
    staff: [copy admin, copy clerk],  // They may see every user's data.
    staff_only: [
      "/_calls/people/*", "/_calls/sources/*", "/_calls/reports/set_aside",
      "/_calls/reports/count_again", "/_calls/trail/describe", "/_calls/trail/find_zones",
    ],
    refused: [(signed_out, "/_calls/account/my_name"), (clerk, only_for_admins)],
    leavers: [(leaver, admin.new_call(Server.people.set_disabled(leaver_id, true)))],
  }
}

// Shows the test a working request for each export whose arguments it couldn't guess.
fn use_the_guide(hiker: TestClient, source_id: Str) {
  (first, second) = (seen(:dry, "2027-02-01"), seen(:dry, "2027-02-02"))
  id = report(hiker, source_id, :dry, "2027-02-01")
  _ = hiker.send(Server.reports.update(id, Edit.of(first, second)))
  hiker.send(Server.reports.delete(id, Seen.of(second)))
  _ = report(hiker, source_id, :dry, "2027-02-01")

  directions_id = hiker.send(Server.directions.add(source_id, "North."))
  _ = hiker.send(Server.directions.update(directions_id, Edit.of("North.", "South.")))
  hiker.send(Server.directions.delete(directions_id, Seen.of("South.")))
  _ = hiker.send(Server.directions.add(source_id, "North."))
}
