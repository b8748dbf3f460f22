// Anyone may join, and nothing in a sowing is ever removed, so no account may keep adding to them.
import server/scenarios { TestClient }
import ../share/course { CropDetails, Task }
import ../share/reporting { Note }
import ./account { joined, signed_in }
import ./crops
import ./endings
import ./main { play }
import ./roster
import ./sowings
import ./tasks

with scenarios

// This takes 8,000 bytes.
fn longest_text() -> Note {
  Note.of("🌱".repeat(2_000)) else panic("that's short enough")
}

fn open_crop(mentor: TestClient, task_count: Int, instructions: Note) -> Text {
  id = mentor.send(Server.crops.add(CropDetails { name: "Beans", about: "" }))
  for _ in 0..task_count {
    mentor.send(Server.tasks.add(id, Task { title: "Weed", instructions }))
  }

  mentor.send(Server.crops.set_open(id, true))
  id
}

test "a learner can't start and stop a crop until the mentors' screens run out of memory" {
  set_time_limit(2m)
  play(() => {
    (admin, ann) = (signed_in("admin"), joined("ann"))
    beans = open_crop(admin, 60, longest_text())
    expect start_and_stop(ann, beans, 30) fails e and e.message.contains("record is full")
    expect admin.send(Server.roster.overview()).ended.size == 20
  })
}

fn start_and_stop(learner: TestClient, crop_id: Str, times: Int) {
  for _ in 0..times {
    learner.send(Server.endings.stop(learner.send(Server.sowings.start(crop_id)), ""))
  }
}
