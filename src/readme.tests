// The example in README.md, step by step. If a label changes here, change it there too.
import test_tabs { BrowserTab, css, open_tab }
import server/scenarios { becomes_true }
import ./account { join_by_form, sign_in_by_form }
import ./main { play }
import ./scenes { badges, water }

with scenarios, test_tabs

fn press(tab: BrowserTab, labels: [Str]) {
  for label in labels { tab.click(label) }
}

test "the README's example goes from an empty server to a locked date" {
  play(() => {
    admin = open_tab("/")
    sign_in_by_form(admin, "admin", "a-password")
    press(admin, ["Crops", "Add three example crops", "Bush beans", "Open to learners"])

    ann = open_tab("/", browser: "private")
    join_by_form(ann, "ann")
    press(ann, ["Choose a crop", "Bush beans", "Start growing"])
    expect badges(ann) == List.filled(5, Text("No deadline yet"))
    press(ann, ["Record sowing", "Save"])
    expect badges(ann)[0] == "Due tomorrow"
    ann.click("Write my report: {water}")
    ann.type(css("textarea"), "Watered and labeled.")
    ann.click("Hand in")
    expect ann.is_visible("Change the day of sowing")

    admin.click(css("nav a[href='/reports']"))
    press(admin, ["Accept {water} by ann", "Accept and lock"])
    expect becomes_true(15s, () => badges(ann)[0] == "Accepted")
    expect ann.is_visible("Locked by an accepted task")
    expect not ann.is_visible("Change the day of sowing")
  })
}
