// Follows the example in README.md, step by step.
import test_tabs { css, open_tab }
import server/scenarios
import ./account { sign_in_by_form }
import ./helpers { dry_distance }
import ./main { play }

const pasted = """
  30, Elk Spring, spring, A pipe below the trail
  55, Oak Creek, creek
  80, Fir Tank, tank
  """

test "the README's example gives the dry distance that it says" with scenarios, test_tabs {
  play(() => {
    tab = open_tab("/")
    tab.click("Sign in or join")
    sign_in_by_form(tab, "admin", "a-password")

    tab.click("Start the guide")
    tab.type("Trail's name", "Ridge Trail")
    tab.type("Length", "100")
    tab.type("Time zone", "Denver")
    tab.click(css("[role=option]", text: "America/Denver"))
    tab.click("Save the trail")

    tab.click("Paste a list")
    tab.type("Sources to add", pasted)
    tab.click("Add them all")

    tab.click("Guide")
    for (name, flow) in [("Elk Spring", "Flowing"), ("Oak Creek", "Dry"), ("Fir Tank", "Flowing")] {
      tab.click("Report on {name}")
      tab.click(css("dialog label", text: flow))
      tab.click("Send report")
    }

    tab.type("From mile", "10")
    tab.type("To mile", "70")
    expect dry_distance(tab) == "40.0 mi"
    expect tab.is_visible("From Elk Spring (mile 30.0) to mile 70.0")
  })
}
