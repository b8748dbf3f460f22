import tasks
import test_tabs { css }
import server/scenarios { kill, start }
import ../share/milestones { february }
import ./account { joined, signed_in }
import ./crops
import ./main { play }
import ./reviews
import ./scenes { accept, badges, completed, hand_in, open_beans, record, remove_task, sprouted }
import ./sowings

with scenarios

test "a restart carries nothing over, and the old attempt stays on record" with test_tabs {
  play(() => {
    (admin, ann) = (signed_in("admin"), joined("ann"))
    first = sprouted(ann, open_beans(admin))
    hand_in(ann, first, "Water", "Soaked it.")
    accept(admin, first, "Water")
    tab = ann.open_tab("/sowings/{first}")
    tab.click("Start again")
    tab.type("What went wrong?", "Slugs.")
    tab.click("Start a new attempt")
    expect tab.is_visible("Attempt 2 · 0 of 3 accepted") and tab.count(css(".messages")) == 0
    expect badges(tab) == ["No deadline yet", "No deadline yet", "No deadline yet"]

    tab.click("Record sowing")
    tab.click("Save")
    expect badges(tab) == ["Due in 2 days", "No deadline yet", "No deadline yet"]
    expect tab.texts(css(".attempts a")) == ["Attempt 1: Failed", "Attempt 2: Growing"]

    tab.click("Attempt 1: Failed")
    expect badges(tab) == ["Accepted", "Not finished", "Not finished"]
    expect tab.is_visible("Slugs.") and tab.is_visible("Soaked it.")
    expect tab.count(css("main button")) == 0
  })
}

test "nothing changes an attempt that has ended, whatever an old screen sends" {
  play(() => {
    (admin, ann) = (signed_in("admin"), joined("ann"))
    beans = open_beans(admin)
    first = sprouted(ann, beans)
    hand_in(ann, first, "Thin")
    admin.send(Server.crops.set_open(beans, false))
    second = ann.send(Server.endings.start_again(first, ""))
    before = ann.send(Server.sowings.one(first))

    ended = "This sowing has ended, so it can't be changed."
    expect record(ann, first, :sprouted, february(20)) fails e and e.message == ended
    expect hand_in(ann, first, "Water") fails e and e.message == ended
    expect accept(admin, first, "Thin") fails e and e.message == ended
    expect ann.send(Server.endings.start_again(first, "")) fails e and e.message == ended
    expect ann.send(Server.endings.stop(first, "")) fails e and e.message == ended
    remove_task(admin, beans, "Pick")
    expect ann.send(Server.sowings.one(first)) == before
    expect ann.send(Server.sowings.one(second)).summary.assignments.size == 2
    expect admin.send(Server.reviews.queue()).reports.is_empty()
  })
}

test "only the learner ends a sowing, and one that isn't sown can't fail" {
  play(() => {
    (admin, ann) = (signed_in("admin"), joined("ann"))
    id = ann.send(Server.sowings.start(open_beans(admin)))
    expect admin.send(Server.endings.start_again(id, "")) fails e and e.kind is :forbidden
    expect admin.send(Server.endings.stop(id, "")) fails e and e.kind is :forbidden
    expect ann.send(Server.endings.start_again(id, "")) fails e
      and e.message.contains("Nothing has been sown")
  })
}

test "a crop is finished once every task is accepted" with test_tabs {
  play(() => {
    (admin, ann) = (signed_in("admin"), joined("ann"))
    tab = ann.open_tab("/sowings/{completed(ann, admin, open_beans(admin))}")
    tab.click("Finish this crop")
    tab.click("Mark as finished")
    expect tab.is_visible("Finished on Mon, Mar 1") and not tab.is_visible("Start again")
  })
}

test "a learner who has stopped can sow the crop again" with test_tabs {
  play(() => {
    (ann, beans) = (joined("ann"), open_beans(signed_in("admin")))
    tab = ann.open_tab("/sowings/{sprouted(ann, beans)}")
    tab.click("More about this sowing")
    tab.click("Stop growing this crop")
    tab.click("Stop growing it")
    expect tab.is_visible("Stopped on Mon, Mar 1")
    tab.visit("/crops/{beans}")
    tab.click("Start growing")
    expect tab.is_visible("Attempt 2 · 0 of 3 accepted")
  })
}

test "two devices that restart at once make one new attempt" {
  play(() => {
    ann = joined("ann")
    first = sprouted(ann, open_beans(signed_in("admin")))
    simulate(only: [], () => {
      replies = tasks.map_index(2, _ => ann.post_call(Server.endings.start_again(first, "")))
      expect replies.count(reply => reply.status() == 200) == 1
      expect ann.send(Server.sowings.one(first)).attempts.size == 2
    })
  })
}

test "a restart happens once and lasts, even if the server crashes or its disk fails" {
  play(() => {
    ann = joined("ann")
    first = sprouted(ann, open_beans(signed_in("admin")))
    same_call = ann.with_header("idempotency-key", "restart")
    _ = simulate(() => same_call.post_call(Server.endings.start_again(first, "Frost.")))
    second = same_call.send(Server.endings.start_again(first, "Frost."))
    kill()
    start([])
    attempts = ann.send(Server.sowings.one(second)).attempts
    expect attempts.map(it => it.outcome) == [some(Outcome.failed), none]
  })
}
