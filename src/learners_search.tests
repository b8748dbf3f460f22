// The search above each table on Learners.
import test_tabs { BrowserTab, css }
import server/scenarios { TestClient }
import ../share/milestones { february, march }
import ./account { joined, signed_in }
import ./endings
import ./main { play }
import ./scenes { give, open_bush_beans, record, sown_on, sprouted_on, water }
import ./sowings

with scenarios, test_tabs

// Ann is behind and stalled, Bo is behind, Fay is stalled, and Dee has moved a date. Cy and Eve
// haven't sown. Returns Eve, and the id of her second attempt.
fn set_up_class(mo: TestClient) -> (TestClient, Text) {
  beans = open_bush_beans(mo)
  (bo, dee, eve) = (joined("bo"), joined("dee"), joined("eve"))
  _ = sown_on(joined("ann"), beans, february(8))
  _ = sprouted_on(bo, beans, february(20), february(25))
  give(mo, sown_on(joined("fay"), beans, february(1)), water, march(8))
  record(dee, sown_on(dee, beans, february(20)), :sown, february(28))
  _ = joined("cy").send(Server.sowings.start(beans))
  second = eve.send(Server.endings.start_again(sown_on(eve, beans, february(20)), "Rotted."))
  (eve, second)
}

fn found(tab: BrowserTab, search: Str, selector: Str = ".row-link") -> List<Text> {
  tab.type(css("input[type=search]"), search)
  test_tabs.wait(1s)
  tab.texts(css("tbody {selector}"))
}

test "a search finds the words that the rows show" {
  play(() => {
    mo = signed_in("admin")
    (eve, second) = set_up_class(mo)
    tab = mo.open_tab("/learners")
    for search in ["Stalled", "stalled", "No word"] { expect found(tab, search) == ["ann", "fay"] }
    expect found(tab, "Date changed") == ["dee"]
    for search in ["On track", "Not sown"] { expect found(tab, search) == ["cy", "eve"] }
    expect found(tab, "attempt 2") == ["eve"]
    expect found(tab, "slugs") == ["bo"]

    eve.send(Server.endings.stop(second, ""))
    tab.reload()
    tab.click("Ended (2)")
    expect found(tab, "attempt 2", ".badge") == ["Stopped"]
    expect found(tab, "rotted", ".badge") == ["Failed"]
  })
}

test "a stage says today, how many days ago or not yet, and a search tells them apart" {
  play(() => {
    mo = signed_in("admin")
    beans = open_bush_beans(mo)
    _ = (sown_on(joined("ann"), beans, march(1)), sown_on(joined("bo"), beans, february(28)))
    _ = joined("cy").send(Server.sowings.start(beans))
    tab = mo.open_tab("/learners")
    expect tab.texts(css("tbody tr > :nth-child(3)"))
      == ["Sown today", "Sown 1 day ago", "Not sown yet"]
    expect tab.texts(css(".standing > *")) == List.filled(3, Text("On track"))
    for (search, name) in [("today", "ann"), ("sown ago", "bo"), ("yet", "cy")] {
      expect found(tab, search) == [name]
    }
  })
}

// ## Any search

// Each row's link, with all that the row says, read from the page.
fn rows_shown(tab: BrowserTab) -> List<(Text, Text)> {
  var rows = List<(Text, Text)>()
  for number in 1..=tab.count(css("tbody .row-link")) {
    row = "tbody tr:nth-child({number})"
    parts = ":is(.row-link, .standing > *), {row} > :not(:has(.row-link, .standing))"
    link = tab.attribute(css("{row} .row-link"), "href") else panic("it's a link")
    rows.push((link, tab.texts(css("{row} {parts}")).join(" ").lower_ascii()))
  }

  rows
}

// These might match what's behind a row, or two cells that were run together.
const other_words: List<Text> = ["0", "1", "attempt", "mar", "2027", "02-22", "stalled", "evebush"]

fn words_in(rows: [(Text, Text)]) -> List<Text> {
  var words = Set.of(other_words)
  for (_, says) in rows {
    for word in says.split(' ') { words.add(word) }
  }

  var listed = List<Text>()
  for word in words { listed.push(word) }
  listed
}

// A row that gives a stall's "expected by" counts as saying "Stalled".
fn expect_just_matches(tab: BrowserTab, rows: [(Text, Text)], words: [Text]) {
  matches = rows.filter(((_, says)) => {
    all_said = if says.contains("expected by") { "{says} stalled" } else { copy says }
    words.all(word => all_said.contains(word.lower_ascii()))
  })

  _ = found(tab, words.join(" "))
  expect (words, rows_shown(tab)) == (words, matches)
}

fn open_class(group: Str) -> BrowserTab {
  mo = signed_in("admin")
  (eve, second) = set_up_class(mo)
  if group == "ended" { eve.send(Server.endings.stop(second, "No time.")) }
  mo.open_tab("/learners?show={group}")
}

test "each word finds just the rows that show it" {
  set_time_limit(3m)
  group = each("growing", "ended")
  play(() => {
    tab = open_class(group)
    rows = rows_shown(tab)
    expect rows.size == if group == "growing" { 6 } else { 2 }
    for word in words_in(rows) { expect_just_matches(tab, rows, [word]) }
  })
}

type Letters = Int where 0 <= it <= 3
data Typed { pick: u8, dropped: Letters, is_capital: Bool }

test "any words or parts of words find just the rows that show them all" (
  searches: List<(Typed, Typed)>,
  is_ended: Bool,
) {
  set_time_limit(3m)
  play(() => {
    tab = open_class(if is_ended { "ended" } else { "growing" })
    rows = rows_shown(tab)
    words = words_in(rows)
    for (first, second) in searches {
      expect_just_matches(tab, rows, [first, second].map(it => {
        part = words[Int(it.pick) % words.size].chars.list()
        typed = part[min(it.dropped, part.size)..].map(letter => Text("{letter}")).join("")
        if it.is_capital { typed.upper_ascii() } else { typed }
      }))
    }
  })
}

test "a column that's hidden isn't searched" {
  play(() => {
    tab = open_class("growing")
    tab.click("Columns")
    for label in ["Behind by", "Late tasks"] { tab.click(test_tabs.role(:checkbox, label)) }
    tab.press("escape")
    for search in ["track", "slugs"] { expect found(tab, search).is_empty() }
    expect found(tab, "sprouted") == ["bo"]

    tab.click("Columns")
    tab.click(test_tabs.role(:checkbox, "Behind by"))
    tab.press("escape")
    expect found(tab, "track") == ["cy", "eve"]
  })
}

test "the columns still sort by what's behind their words, and the crop filter by the crop alone" {
  play(() => {
    tab = open_class("growing")
    tab.click("Behind by")
    expect tab.texts(css(".standing > .badge"))[3..] == ["On track", "8 days", "20 days"]
    tab.click(css(".roster-tools button", text: "Crop"))
    expect tab.texts(css(".roster-tools [popover] label")).size == 1
  })
}
