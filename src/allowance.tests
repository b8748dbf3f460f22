// Anyone may join, and nothing in a sowing is ever removed, so no account may keep adding to them.
import test_tabs { css }
import server/scenarios { TestClient }
import ../share/reporting { Note }
import ./account { joined, signed_in }
import ./crops { open_crop }
import ./endings
import ./main { play }
import ./reports
import ./roster
import ./sowings

with scenarios

// This takes 8,000 bytes.
fn longest_text() -> Note {
  Note.of("🌱".repeat(2_000)) else panic("that's short enough")
}

test "a learner can stop the crop that fills their record, but can't then start another"
    with test_tabs {
  set_time_limit(2m)
  play(() => {
    (admin, cy) = (signed_in("admin"), joined("cy"))
    beans = open_crop(admin, 60, longest_text())
    start_and_stop(cy, beans, 20)
    id = cy.send(Server.sowings.start(beans))
    tab = cy.open_tab("/sowings/{id}")
    tab.click("More about this sowing")
    tab.click("Stop growing this crop")
    tab.type("Why are you stopping?", "Moving away")
    tab.click("Stop growing it")
    expect cy.send(Server.sowings.one(id)).summary.ending?.note == "Moving away"
    overview = admin.send(Server.roster.overview())
    expect overview.growing.is_empty() and overview.ended.size == 21

    tab.visit("/crops/{beans}")
    tab.click("Start growing")
    expect tab.has_text(css("body"), "Your plot's record is full, so that can't be added to it.")
    expect cy.send(Server.sowings.growing(beans)) is none
  })
}

fn start_and_stop(learner: TestClient, crop_id: Str, times: Int) {
  for _ in 0..times {
    learner.send(Server.endings.stop(learner.send(Server.sowings.start(crop_id)), ""))
  }
}

type Bulk = empty_sowings | reports | ending_notes | tasks_in_endings | tasks_in_reports

// Goes through one sowing that's mostly of this bulk, and counts the bytes of text that are saved.
fn sow(learner: TestClient, crop: crops.ShownCrop, bulk: Bulk, edit saved: Int) {
  id = learner.send(Server.sowings.start(crop.id))
  if bulk is :reports | :tasks_in_reports {
    sowings.record(learner, id, :sown, sowings.february(10))
    note: Note = if bulk is :reports { longest_text() } else { "Done." }
    for it in crop.tasks {
      learner.send(Server.reports.send(id, it.id, note, none))
      saved += note.size + it.task.instructions.size
    }
  }

  last_words: Note = if bulk is :ending_notes { longest_text() } else { "" }
  learner.send(Server.endings.stop(id, last_words))
  saved += last_words.size + crop.tasks.sum(it => it.task.instructions.size)
}

test "whatever a learner fills their record with, it stops by 10 MB or 1,000 sowings" {
  set_time_limit(5m)
  bulk = each(Bulk.all)
  play(() => {
    (admin, ann) = (signed_in("admin"), joined("ann"))
    has_long_tasks = bulk is :tasks_in_endings | :tasks_in_reports
    beans = open_crop(admin, 10, if has_long_tasks { longest_text() } else { "" })
    crop = ann.send(Server.crops.one(beans))
    var saved = 0, count = 0
    loop {
      sow(ann, crop, bulk, edit saved) catch refusal {
        expect refusal.message.contains("record is full")
        break
      }

      count += 1
      expect saved <= 10_000_000 and count <= 1_000
    }

    // It doesn't stop early. Each of these sowings is charged under 14,000 bytes beyond its text.
    expect saved + count * 14_000 > 9_900_000
    expect admin.send(Server.roster.overview()).ended.size == count
    start_and_stop(joined("bo"), beans, 1)
  })
}
