// The trails that several files of scenes start from, and how they read the page.
import test_tabs { BrowserTab, css }
import ./account { joined }
import ./reports { report, report_weeks }
import ./sources { add_spring }
import ./trail { trail_steward }

// Cy has just seen Elk flowing at mile 30, and then Oak at 60. This returns their ids.
pub fn add_two_flowing_springs() -> (Text, Text) {
  (steward, cy) = (trail_steward(), joined("Cy"))
  (elk, oak) = (add_spring(steward, "Elk", 30.0), add_spring(steward, "Oak", 60.0))
  for id in [elk, oak] { _ = report(cy, id, :flowing, "2027-03-01") }
  (elk, oak)
}

// Nobody has seen Oak for weeks, and Elk, which dries up first, was flowing a week ago. This
// returns their ids.
pub fn add_oak_hinted_by_elk() -> (Text, Text) {
  (steward, ann) = (trail_steward(), joined("ann"))
  (oak, elk) = (add_spring(steward, "Oak", 60.0), add_spring(steward, "Elk", 12.5))
  report_weeks(ann, oak, "FFFFF..")
  report_weeks(ann, elk, "FFFDF.F")
  (oak, elk)
}

// This is none if the guide isn't there to be read.
pub fn dry_distance(tab: BrowserTab) -> Text? {
  var figures = tab.texts(css(".driest .figure"))
  expect figures.size <= 1
  figures.pop()
}

pub fn menu(tab: BrowserTab) -> List<Text> { tab.texts(css("nav a")) }

// The message that a box points a screen reader to, if it's marked as invalid.
pub fn message_for(tab: BrowserTab, box: Str) -> Text? {
  if tab.attribute(box, "aria-invalid") != "true" { return none }
  id = tab.attribute(box, "aria-describedby") else panic("an invalid box has no message")
  tab.texts(css("[id='{id}']")).join(" ")
}
