import calls
import server/access_test { Customer }
import server/request_search
import server/scenarios { TestClient, anonymous }
import server/two_worlds
import ../share/milestones { february, march }
import ../share/reporting { Note }
import ./account { joined, signed_in }
import ./crops
import ./endings
import ./main { play }
import ./people { invited, send_invitation }
import ./reports
import ./reviews
import ./scenes {
  as_seen, completed, give, hand_in, open_beans, photo, record, remove_task, set_zone, sown_on,
  sprouted, task_id, task_named,
}
import ./sowing
import ./sowings
import ./tasks

// This fails if a user can see or change what's another's, or use what's only for staff. It finds
// each export by itself, and what the app is meant to share is listed here.
test "each route keeps users apart" with scenarios {
  set_time_limit(5m)
  access_test.run(play, set_up_users, [
    :shared("/_calls/account/join"),
    :shared("/_calls/reset/*"),
    :shared_reply("/_calls/garden/settings"),
    :shared("/_calls/crops/list"),
    :shared("/_calls/crops/one"),
    :shared_input("/_calls/sowings/*", "crop_id"),
  ])
}

// This sends generated requests as each of those people, and fails if one gets as far as breaking a
// rule, or panics, where it should have been refused in words.
test "no request breaks a rule" (seed: request_search.Seed) with scenarios {
  set_time_limit(5m)
  request_search.run(play, seed, set_up_search)
}

// The first test lets a `:shared` route send anything. This one plays a scene twice, changing only
// a secret, and fails if any route then sends an outsider something different.
test "only staff can tell what a member's email address is" with scenarios {
  set_time_limit(5m)
  two_worlds.run(play, worlds => {
    (admin, (bo, _)) = (signed_in("admin"), invited("bo"))
    start_again_once(bo, open_beans(admin))
    _ = worlds.secretly_either(
      owner: admin,
      outsiders: [bo, anonymous()],
      () => admin.post_call(Server.people.invite("Ann", "ann@example.com", :learner)),
      () => admin.post_call(Server.people.invite("Ann", "amy@example.com", :learner)),
    )
  })
}

test "a learner can't tell anything about another's plot" with scenarios {
  set_time_limit(5m)
  two_worlds.run(play, worlds => {
    (ann, bo, beans) = (joined("ann"), joined("bo"), open_beans(signed_in("admin")))
    start_again_once(bo, beans)
    _ = worlds.secretly(owner: ann, outsiders: [bo, anonymous()], () => {
      id = sprouted(ann, beans)
      hand_in(ann, id, "Thin")
      ann.post_call(Server.endings.start_again(id, "Slugs."))
    })
  })
}

// This gives an outsider sowings of their own to make each call on.
fn start_again_once(learner: TestClient, crop_id: Str) {
  _ = learner.send(Server.endings.start_again(sprouted(learner, crop_id), ""))
  id = sprouted(learner, crop_id)
  hand_in(learner, id, "Thin")
  learner.send(Server.sowings.not_yet(id, :flowered))
}

// List what a lower role may use after `except`, so that a route that's added later is refused too.
const only_for_admins = """
  /_calls/people/* except /_calls/people/list /_calls/people/invite /_calls/people/withdraw
  /_calls/people/set_disabled
  """

// This is called for each of two users, on one server. If the test can't make an export work, it
// prints a line to add here, and a release waits for that.
fn set_up_users(name: Str) -> Customer {
  (user, signed_out, admin) = (joined(name), joined("old-{name}"), signed_in("admin"))
  expect signed_out.post("/_calls/sign_out", "").status() == 204
  ((clerk, _), (leaver, leaver_id)) =
    (invited("clerk-{name}", :mentor), invited("left-{name}", :mentor))
  set_zone(admin, "Europe/London")
  beans = open_beans(admin)
  user.send(Server.endings.finish(completed(user, admin, beans), note_from(name)))
  user.send(Server.endings.stop(user.send(Server.sowings.start(beans)), note_from(name)))
  sowing_id = sown_on(user, beans, february(10))
  user.send(Server.sowings.not_yet(sowing_id, :sprouted))
  record(user, sowing_id, :sprouted, february(17))
  hand_in(user, sowing_id, "Water")
  admin.send(Server.reviews.decide(as_seen(admin, sowing_id, "Water"), :send_back, note_from(name)))
  give(admin, sowing_id, "Water", march(8))
  thinning = task_id(user, sowing_id, "Thin")
  user.send(Server.reports.send(sowing_id, thinning, note_from(name), photo()))
  expect user.get("/photos/{sowing_id}/{thinning}/0").status() == 200
  record(user, sowing_id, :sown, february(10))
  user.send(Server.sowings.not_yet(sowing_id, :flowered))
  Customer {
    people: [user],
    staff: [copy admin, copy clerk],  // They may see every user's data.
    staff_only: [
      "/_calls/people/*",
      "/_calls/garden/update",
      "/_calls/garden/zones",
      "/_calls/reviews/*",
      "/_calls/extensions/*",
      "/_calls/roster/*",
      "/_calls/examples/*",
      "/_calls/tasks/*",
      "/_calls/crops/add",
      "/_calls/crops/update",
      "/_calls/crops/set_open",
      "/_calls/crops/delete",
    ],
    refused: [
      (signed_out, "/_calls/account/me"),
      (copy clerk, only_for_admins),
      (clerk, "/_calls/garden/update"),
    ],
    leavers: [(leaver, admin.new_call(Server.people.set_disabled(leaver_id, true)))],
  }
}

// A search only gets a route to save once it has seen a request for it that works.
fn set_up_search(name: Str) -> Customer {
  (customer, admin) = (set_up_users(name), signed_in("admin"))
  spare = open_beans(admin)
  thin = task_named(admin, spare, "Thin")
  _ = admin.send(Server.tasks.update(spare, thin.id, calls.Edit.of(thin.task, sowing.thinning)))
  remove_task(admin, spare, "Pick")
  admin.send(Server.crops.delete(calls.Seen.of(admin.send(Server.crops.one(spare)))))

  (guest_id, _) = send_invitation(admin, "guest-{name}")
  admin.send(Server.people.set_role(guest_id, :mentor))
  admin.send(Server.people.withdraw(guest_id))
  _ = send_invitation(admin, "visitor-{name}")
  customer
}

// The test knows a leak by the name in it.
fn note_from(name: Str) -> Note { Note.of("Done by {name}.") else panic("that's short enough") }
