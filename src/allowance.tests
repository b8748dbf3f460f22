// Anyone may join, and nothing in a sowing is ever removed, so no account may keep adding to them.
import test_tabs { css }
import server/scenarios { TestClient }
import ../share/milestones { february }
import ../share/reporting { Note }
import ./account { joined, signed_in }
import ./crops
import ./endings
import ./main { play }
import ./reports
import ./roster
import ./scenes { completed, open_beans, open_weedy_beans, record, sprouted }
import ./sowings

with scenarios

// This takes 8,000 bytes.
fn longest_text() -> Note {
  Note.of("🌱".repeat(2_000)) else panic("that's short enough")
}

test "a learner can stop the crop that fills their record, but can't then start another"
    with test_tabs {
  set_time_limit(2m)
  play(() => {
    (admin, cy) = (signed_in("admin"), joined("cy"))
    beans = open_weedy_beans(admin, 60, instructions: longest_text())
    start_and_stop(cy, beans, 20)
    id = cy.send(Server.sowings.start(beans))
    tab = cy.open_tab("/sowings/{id}")
    tab.click("More about this sowing")
    tab.click("Stop growing this crop")
    tab.type("Why are you stopping?", "Moving away")
    tab.click("Stop growing it")
    expect cy.send(Server.sowings.one(id)).summary.ending?.note == "Moving away"
    overview = admin.send(Server.roster.overview())
    expect overview.growing.is_empty() and overview.ended.size == 21

    tab.visit("/crops/{beans}")
    tab.click("Start growing")
    expect tab.has_text(css("body"), "Your plot's record is full, so that can't be added to it.")
    expect cy.send(Server.sowings.growing(beans)) is none
  })
}

fn start_and_stop(learner: TestClient, crop_id: Str, times: Int) {
  for _ in 0..times {
    learner.send(Server.endings.stop(learner.send(Server.sowings.start(crop_id)), ""))
  }
}

type Bulk = empty_sowings | reports | ending_notes | tasks_in_endings | tasks_in_reports

// Adds to a new sowing that's mostly of this bulk, and counts the bytes of text that are saved.
fn sow(learner: TestClient, crop: crops.ShownCrop, bulk: Bulk, edit saved: Int) {
  id = learner.send(Server.sowings.start(crop.id))
  expect saved <= 10_000_000
  if bulk is :reports | :tasks_in_reports {
    record(learner, id, :sown, february(10))
    note: Note = if bulk is :reports { longest_text() } else { "Done." }
    for it in crop.tasks {
      learner.send(Server.reports.send(id, it.id, note, none))
      saved += note.size + it.task.instructions.size
      expect saved <= 10_000_000
    }
  }
}

test "whatever fills a record, it's full by 10 MB or 1,000 sowings, and any crop can still end" {
  set_time_limit(5m)
  bulk = each(Bulk.all)
  play(() => {
    (admin, ann) = (signed_in("admin"), joined("ann"))
    has_long_tasks = bulk is :tasks_in_endings | :tasks_in_reports
    beans =
      open_weedy_beans(admin, 10, instructions: if has_long_tasks { longest_text() } else { "" })
    crop = ann.send(Server.crops.one(beans))
    ripe = completed(ann, admin, open_beans(admin))
    unwanted = sprouted(ann, open_beans(admin))
    var saved = 0, count = 0, is_full = false
    while not is_full {
      sow(ann, crop, bulk, edit saved) catch refusal {
        expect refusal.message.contains("record is full")
        is_full = true
      }

      id = ann.send(Server.sowings.growing(beans)) else break
      last_words: Note = if bulk is :ending_notes { longest_text() } else { "" }
      ann.send(Server.endings.stop(id, last_words))
      saved += last_words.size + crop.tasks.sum(it => it.task.instructions.size)
      count += 1
      expect count <= 1_000
    }

    // It doesn't stop early. Each of these sowings is charged under 14,000 bytes beyond its text.
    expect saved + count * 14_000 > 9_900_000

    expect ann.send(Server.endings.start_again(unwanted, longest_text())) fails e
      and e.message.contains("record is full")
    ann.send(Server.endings.finish(ripe, longest_text()))
    ann.send(Server.sowings.not_yet(unwanted, :flowered))
    ann.send(Server.endings.stop(unwanted, longest_text()))
    expect ann.send(Server.sowings.start(beans)) fails e and e.message.contains("record is full")
    overview = admin.send(Server.roster.overview())
    expect overview.growing.is_empty() and overview.ended.size == count + 2
    start_and_stop(joined("bo"), beans, 1)
  })
}
