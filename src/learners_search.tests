// The search above each table on Learners.
import test_tabs { BrowserTab, css }
import server/scenarios { TestClient }
import ../share/milestones { march }
import ./account { joined, signed_in }
import ./endings
import ./examples { open_bush_beans }
import ./extensions { give }
import ./main { play }
import ./outlook { sown_on }
import ./sowings { february, record }

with scenarios, test_tabs

// Ann is behind and stalled, Bo is behind, Fay is stalled, and Dee has moved a date. Cy and Eve
// haven't sown. Returns Eve, and the id of her second attempt.
fn set_up_class(mo: TestClient) -> (TestClient, Text) {
  beans = open_bush_beans(mo)
  (bo, dee, eve) = (joined("bo"), joined("dee"), joined("eve"))
  _ = sown_on(joined("ann"), beans, february(8))
  record(bo, sown_on(bo, beans, february(20)), :sprouted, february(25))
  give(mo, sown_on(joined("fay"), beans, february(1)), "Water in and label the row", march(8))
  record(dee, sown_on(dee, beans, february(20)), :sown, february(28))
  _ = joined("cy").send(Server.sowings.start(beans))
  second = eve.send(Server.endings.start_again(sown_on(eve, beans, february(20)), "Rotted."))
  (eve, second)
}

fn found(tab: BrowserTab, search: Str, selector: Str = ".row-link") -> List<Text> {
  tab.type(css("input[type=search]"), search)
  test_tabs.wait(1s)
  tab.texts(css("tbody {selector}"))
}

test "a search finds the words that the rows show" {
  play(() => {
    mo = signed_in("admin")
    (eve, second) = set_up_class(mo)
    tab = mo.open_tab("/learners")
    for search in ["Stalled", "stalled", "No word"] { expect found(tab, search) == ["ann", "fay"] }
    expect found(tab, "Date changed") == ["dee"]
    for search in ["On track", "Not sown"] { expect found(tab, search) == ["cy", "eve"] }
    expect found(tab, "attempt 2") == ["eve"]
    expect found(tab, "slugs") == ["bo"]

    eve.send(Server.endings.stop(second, ""))
    tab.reload()
    tab.click("Ended (2)")
    expect found(tab, "attempt 2", ".badge") == ["Stopped"]
    expect found(tab, "rotted", ".badge") == ["Failed"]
  })
}
