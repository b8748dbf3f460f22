// Each folder in earlier_data/ is a store that an earlier release saved in a scene.
import test_tabs
import time
import server/scenarios
import ../share/course { DayRange, UsualTimes }
import ../share/milestones { february }
import ./account { signed_in }
import ./crops
import ./main { play_with }
import ./people { accepts, id_of, removals, remove, send_invitation }
import ./plot
import ./scenes { hand_in, learners_waiting, set_usual_times, standings_on_page, water }

with scenarios, test_tabs

fn play_on(saved: [(Str, [u8])], scene: fn()) {
  paths = saved.map(((name, _)) => Text("data/{name}"))

  // The zeros at the end of the log are left out of the repository.
  contents = saved.map(((name, kept)) => {
    concat([kept, List.filled(if name == "state.1" { 73_728 - kept.size } else { 0 }, u8(0))])
  })

  var files = List<(Str, [u8])>()
  for at, path in paths { files.push((path, contents[at])) }
  play_with(files, scene)
}

// On February 9, Ann had sown the example beans on December 31, and had her first task accepted. Bo
// had just started.
const before_usual_times = embed "earlier_data/before_usual_times/"

test "data from before usual times opens with blank ranges, and its dates as they were" {
  play_on(before_usual_times, () => {
    admin = signed_in("admin")
    course = admin.send(Server.crops.list())
    expect course.size == 3 and course.all(it => it.details.usual_times == UsualTimes {})
    anns = signed_in("ann").send(Server.plot.mine()).sowings[0]
    expect anns.dates.sown == time.Date.of(2026, 12, 31) and anns.dates.sprouted is none
    expect anns.assignments.map(it => it.due) == [time.Date.of(2027, 1, 1), none, none, none, none]
    expect standings_on_page(admin)
      == (["Stalled", "Sowing expected by Feb 23", "No word", "On track"], ["0", "1"])

    set_usual_times(admin, course[0].id, DayRange { first: 7, last: 14 }, none)
    expect standings_on_page(admin).0 == [
      "Stalled",
      "Sprouting expected by Jan 14",
      "No word",
      "Stalled",
      "Sowing expected by Feb 23",
      "No word",
    ]
  })
}

// On March 1, Ann's beans from February 1 had failed. Her second were sown on the 8th and sprouted
// on the 17th, and Water had been sent back. Eve's were sown on the 26th, with Water accepted.
const before_more_time = embed "earlier_data/before_more_time/"

test "data from before more time opens with every deadline as it was" {
  play_on(before_more_time, () => {
    sowings = ["ann", "eve"].flat_map(name => signed_in(name).send(Server.plot.mine()).sowings)
    expect sowings.map(sowing => sowing.assignments.filter_map(it => it.due))
      == [[february(2)], [february(9), february(20), february(27)], [february(27)]]
    expect standings_on_page(signed_in("admin")) == (["20 days", "On track"], ["1", "0"])
  })
}

// Ann, Bo, Cy and Dee joined in that order, and sowed Bush beans on February 28. Dee handed in
// Water that day, and on March 1 Cy did at 07:00 and Bo at 08:00. Admin and Pat are admins. Admin
// invited Tam as a mentor, and Pat invited Quin as an admin and Lee as a learner.
const before_sponsors_and_queue_ids = embed "earlier_data/before_sponsors_and_queue_ids/"
const tams_code = "5d82faf7639d77cc82287e2562613fbn"
const quins_code = "4d4b0494e96d007f195cb58149ec648n"
const lees_code = "94e05c430f3e38406b8ee4a3360d040n"

test "data from before sponsors and queue ids opens with its queue and its invitations as they were" {
  play_on(before_sponsors_and_queue_ids, () => {
    admin = signed_in("admin")
    expect learners_waiting(admin) == ["dee", "bo", "cy"]
    expect standings_on_page(admin) == (List.filled(4, Text("On track")), ["0", "0"])
    for code in [tams_code, quins_code, lees_code] { expect accepts(code) }
    staff = admin.send(Server.people.list()).filter(it => it.role is not :learner)
    expect staff.map(it => it.name).sorted() == ["Admin", "pat", "quin", "tam"]
  })
}

test "an earlier invitation to be a mentor or an admin is withdrawn when any admin is removed" {
  removal = each(removals)
  play_on(before_sponsors_and_queue_ids, () => {
    admin = signed_in("admin")
    remove(admin, id_of(admin, "pat"), removal)
    expect [tams_code, quins_code, lees_code].map(code => accepts(code)) == [false, false, true]
  })
}

test "an earlier invitation only has a known sponsor once it's sent again" {
  play_on(before_sponsors_and_queue_ids, () => {
    admin = signed_in("admin")
    (_, new_code) = send_invitation(admin, "tam", :mentor)
    admin.send(Server.people.set_role(id_of(admin, "lee"), :mentor))
    remove(admin, id_of(admin, "pat"), :disable)
    expect accepts(new_code) and not accepts(lees_code)
  })
}

test "an earlier invitation outlasts any change that removes no admin" {
  play_on(before_sponsors_and_queue_ids, () => {
    admin = signed_in("admin")
    admin.send(Server.people.set_role(id_of(admin, "pat"), :admin))
    admin.send(Server.people.set_disabled(id_of(admin, "pat"), false))
    admin.send(Server.people.set_role(id_of(admin, "ann"), :mentor))
    for name in ["ann", "quin"] {
      for removal in removals { remove(admin, id_of(admin, name), removal) }
    }

    expect accepts(tams_code)
  })
}

test "earlier reports come first within their day, in the order that they had, even if added to" {
  play_on(before_sponsors_and_queue_ids, () => {
    for name in ["ann", "cy", "bo", "dee"] {
      learner = signed_in(name)
      hand_in(learner, learner.send(Server.plot.mine()).sowings[0].id, water)
    }

    expect learners_waiting(signed_in("admin")) == ["dee", "bo", "cy", "ann"]
  })
}
