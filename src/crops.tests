import test_tabs { BrowserTab, css }
import server/scenarios
import ../share/course { DayRange, UsualTimes }
import ./account { joined, signed_in }
import ./main { play }
import ./people { invited }
import ./scenes {
  open_beans, open_bush_beans, open_weedy_beans, set_usual_times, task_named, texts_at,
}
import ./tasks

with scenarios

test "a mentor writes a crop, which learners see once it's open" with test_tabs {
  play(() => {
    (tab, ann) = (signed_in("admin").open_tab("/crops"), joined("ann").open_tab("/crops"))
    tab.click("New crop")
    tab.type("Name", "Radishes")
    tab.click("Add crop")
    tab.click("Open to learners")
    expect tab.has_text(css("body"), "Write at least one task before you open this crop.")

    tab.click("Add a task after sprouting")
    tab.type("What to do", "Thin")
    tab.type("Days to do it", "366")
    tab.click("Add task")
    expect tab.is_visible("Choose from 0 to 365 days.")
    tab.type("Days to do it", "10")
    tab.click("Add task")
    ann.reload()
    expect ann.count(css(".crop-card")) == 0 and not ann.is_visible("New crop")

    tab.click("Open to learners")
    ann.reload()
    expect ann.is_visible("1 task")
    ann.click("Radishes")
    expect ann.texts(css(".task p")) == ["10 days after sprouting"]
    expect not ann.is_visible("Edit Thin") and not ann.is_visible("Close to new learners")
  })
}

test "crops are listed by name, and tasks in the order that they're met" with test_tabs {
  play(() => {
    mentor = signed_in("admin")
    beans = open_beans(mentor)
    _ = mentor.send(Server.crops.add(CropDetails { name: "asters", about: "" }))
    mentor.send(Server.tasks.add(beans, Task { title: "Label", days_after: 0, instructions: "" }))
    tab = mentor.open_tab("/crops")
    expect tab.texts(css(".crop-card h2")) == ["asters", "Beans"]
    tab.click("Beans")
    expect tab.texts(css(".task h3")) == ["Label", "Water", "Thin", "Pick"]
  })
}

test "a mentor edits and removes a task, and then renames and deletes the crop" with test_tabs {
  play(() => {
    mentor = signed_in("admin")
    tab = mentor.open_tab("/crops/{open_beans(mentor)}")
    tab.click("Edit Pick")
    tab.type("Counted from", "sown")
    tab.click("Save")
    tab.click("Remove Water")
    tab.click("Remove")
    expect tab.texts(css(".task hgroup p")) == ["14 days after sowing", "10 days after sprouting"]

    tab.click("More about this crop")
    tab.click("Edit crop")
    tab.type("Name", "Peas")
    tab.click("Save")
    expect tab.texts(css("h1")) == ["Peas"]
    tab.click("More about this crop")
    tab.click("Delete crop")
    tab.click("Delete")
    expect tab.address() == "/crops" and tab.count(css(".crop-card")) == 0
  })
}

test "one mentor's edit doesn't silently replace another's" {
  play(() => {
    (admin, (mo, _)) = (signed_in("admin"), invited("mo", :mentor))
    beans = open_beans(admin)
    seen = task_named(mo, beans, "Thin")
    _ = admin.send(Server.tasks.update(beans, seen.id, Edit.of(seen.task, Task {
      ..seen.task,
      days_after: 12,
    })))

    late_edit = Edit.of(seen.task, Task { ..seen.task, days_after: 8 })
    expect mo.send(Server.tasks.update(beans, seen.id, late_edit)) fails e
      and e.code == "changed_elsewhere"
    expect mo.send(Server.tasks.remove(beans, Seen.of(seen))) fails e
      and e.code == "changed_elsewhere"
    expect task_named(mo, beans, "Thin").task.days_after == 12
  })
}

test "a learner can't write a crop, or open a closed one by its address" {
  play(() => {
    (mentor, ann) = (signed_in("admin"), joined("ann"))
    adding = Server.crops.add(CropDetails { name: "Weeds", about: "" })
    expect ann.send(adding) fails e and e.kind is :forbidden
    expect ann.send(Server.crops.one(mentor.send(adding))) fails e and e.kind is :not_found
  })
}

test "an open crop keeps its last task until it's closed" with test_tabs {
  play(() => {
    mentor = signed_in("admin")
    tab = mentor.open_tab("/crops/{open_weedy_beans(mentor, 1)}")
    for label in ["Remove Weed", "Remove"] { tab.click(label) }
    expect tab.texts(css(".task h3")) == ["Weed"]
    expect tab.has_text(css("body"), "An open crop needs a task. Close the crop first.")

    for label in ["Close to new learners", "Remove Weed", "Remove", "Open to learners"] {
      tab.click(label)
    }

    expect tab.count(css(".task")) == 0
    expect tab.has_text(css("body"), "Write at least one task before you open this crop.")
    tab.click("Add a task after sowing")
    tab.type("What to do", "Water")
    for label in ["Add task", "Open to learners"] { tab.click(label) }
    expect tab.is_visible("Close to new learners")
  })
}

// ## Usual times

fn save_sprouting_range(tab: BrowserTab, first: Str, last: Str) {
  if not tab.is_visible("Save") {
    for label in ["More about this crop", "Edit crop"] { tab.click(label) }
  }

  tab.type("From, in days from sowing to sprouting", first)
  tab.type("To, in days from sowing to sprouting", last)
  tab.click("Save")
}

test "a mentor gives a crop a usual time, which learners see, and blanks it" with test_tabs {
  play(() => {
    mentor = signed_in("admin")
    beans = open_beans(mentor)
    tab = mentor.open_tab("/crops/{beans}")
    expect tab.count(css(".usual")) == 0
    save_sprouting_range(tab, "1", "365")
    expect joined("ann").open_tab("/crops/{beans}").texts(css(".usual"))
      == ["Usually 1 to 365 days from sowing to sprouting"]

    for (first, last, reason) in [
      ("15", "14", "The first number can't be greater than the second."),
      ("0", "5", "Choose from 1 to 365 days."),
      ("7", "366", "Choose from 1 to 365 days."),
      ("7", "", "This is required."),
      ("", "7", "This is required."),
      ("7.5", "9", "whole number"),
    ] {
      save_sprouting_range(tab, first, last)
      expect tab.texts(css("dialog"))[0].contains(reason)
      expect mentor.send(Server.crops.one(beans)).details.usual_times.to_sprout?.last == 365
    }

    save_sprouting_range(tab, "9", "9")
    expect tab.texts(css(".usual")) == ["Usually 9 days from sowing to sprouting"]
    save_sprouting_range(tab, "", "")
    expect mentor.send(Server.crops.one(beans)).details.usual_times == UsualTimes {}
    expect tab.count(css(".usual")) == 0
  })
}

test "only a mentor is told that a usual time is blank" with test_tabs {
  play(() => {
    mentor = signed_in("admin")
    beans = open_bush_beans(mentor)
    set_usual_times(mentor, beans, none, none)
    expect texts_at(mentor, "/crops/{beans}", ".stage-head p") == [
      "No usual time from sowing to sprouting. Give one under “Edit crop”.",
      "No usual time from sprouting to flowering. Give one under “Edit crop”.",
    ]

    expect texts_at(joined("ann"), "/crops/{beans}", ".stage-head > hgroup > *")
      == ["After sowing", "After sprouting", "After flowering"]
  })
}

test "the server refuses a bad range, and any range from a learner" {
  play(() => {
    (mentor, ann) = (signed_in("admin"), joined("ann"))
    beans = open_beans(mentor)
    expect set_usual_times(ann, beans, DayRange { first: 7, last: 14 }, none) fails e
      and e.kind is :forbidden

    for number, (range, status) in [
      (`{"first":15,"last":14}`, 400),
      (`{"first":0,"last":5}`, 400),
      (`{"first":7,"last":366}`, 400),
      (`{"first":7}`, 400),
      (`{"first":9,"last":9}`, 200),
    ] {
      body = `{"details":{"name":"Peas","about":"","usual_times":{"to_sprout":` + range + `}}}`
      reply = mentor.with_header("idempotency-key", "{number}").post("/_calls/crops/add", body)
      expect reply.status() == status
    }
  })
}
