// Anyone can join, with any number of accounts. These check that what a visitor asks for doesn't
// grow with what they write.
import server/scenarios { Reply, anonymous }
import ../share/water { day }
import ./account { joined }
import ./directions
import ./guide
import ./main { play_without_page }
import ./reports { report }
import ./seasons
import ./sources { add_spring }
import ./trail { trail_steward }

with scenarios

// Every query that draws on more than one person's reports or directions, but for the list of a
// source's directions, which has one entry for each account.
fn visitors_replies(source_id: Text) -> List<Reply> {
  [
    anonymous().post_call(Server.guide.whole()),
    anonymous().post_call(Server.guide.source(source_id)),
    anonymous().post_call(Server.seasons.chart(none)),
    anonymous().post_call(Server.reports.on_source(source_id)),
    anonymous().post_call(Server.reports.newest()),
  ]
}

test "once a source is crowded, more hikers make no reply longer, and none needs their notes" {
  set_time_limit(120s)
  play_without_page(request_memory: 1 << 20, () => {
    (oak, longest_note) = (add_spring(trail_steward(), "Oak", 10.0), "💧".repeat(500))
    var sizes = List<List<Int>>()
    for name in ["ann", "ben", "cal", "dee", "eve", "fay"] {
      hiker = joined(name)
      _ = hiker.send(Server.directions.add(oak, longest_note))
      for days in 0..100 {
        on = day("2027-03-01").plus_days(-days) else never
        _ = report(hiker, oak, :flowing, "{on}", note: longest_note)
      }

      replies = visitors_replies(oak)
      expect replies.all(reply => reply.status() == 200)
      sizes.push(replies.map(reply => reply.body.size))
    }

    expect sizes[5] == sizes[1]
  })
}
