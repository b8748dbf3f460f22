import server/access_test { Customer }
import server/scenarios { anonymous }
import server/two_worlds
import ../share/reporting { Note }
import ./account { joined, signed_in }
import ./crops { open_beans }
import ./garden { set_zone }
import ./main { play }
import ./people { invited }
import ./reports { hand_in }
import ./sowings { sprouted }

// This fails if a user can see or change what's another's, or use what's only for staff. It finds
// each export by itself, and what the app is meant to share is listed here.
test "each route keeps users apart" with scenarios {
  set_time_limit(5m)
  access_test.run(play, set_up_users, [
    :shared("/_calls/account/join"),
    :shared("/_calls/reset/*"),
    :shared_reply("/_calls/garden/settings"),
    :shared("/_calls/crops/list"),
    :shared("/_calls/crops/one"),
    :shared_input("/_calls/sowings/*", "crop_id"),
  ])
}

// The test above lets a `:shared` route send anything. This one plays a scene twice, changing only
// a secret, and fails if any route then sends an outsider something different.
test "only staff can tell what a member's email address is" with scenarios {
  set_time_limit(5m)
  two_worlds.run(play, worlds => {
    (admin, (bo, _)) = (signed_in("admin"), invited("bo"))
    _ = worlds.secretly_either(
      owner: admin,
      outsiders: [bo, anonymous()],
      () => admin.post_call(Server.people.invite("Ann", "ann@example.com", :learner)),
      () => admin.post_call(Server.people.invite("Ann", "amy@example.com", :learner)),
    )
  })
}

// List what a lower role may use after `except`, so that a route that's added later is refused too.
const only_for_admins = """
  /_calls/people/* except /_calls/people/list /_calls/people/invite /_calls/people/withdraw
  /_calls/people/set_disabled
  """

// This is called for each of two users, on one server. If the test can't make an export work, it
// prints a line to add here, and a release waits for that.
fn set_up_users(name: Str) -> Customer {
  (user, signed_out, admin) = (joined(name), joined("old-{name}"), signed_in("admin"))
  expect signed_out.post("/_calls/sign_out", "").status() == 204
  ((clerk, _), (leaver, leaver_id)) =
    (invited("clerk-{name}", :mentor), invited("left-{name}", :mentor))
  set_zone(admin, "Europe/London")
  sowing_id = sprouted(user, open_beans(admin))
  hand_in(user, sowing_id, "Thin", note_from(name))
  Customer {
    people: [user],
    staff: [copy admin, copy clerk],  // They may see every user's data.
    staff_only: [
      "/_calls/people/*",
      "/_calls/garden/update",
      "/_calls/garden/zones",
      "/_calls/reviews/*",
      "/_calls/tasks/*",
      "/_calls/crops/add",
      "/_calls/crops/update",
      "/_calls/crops/set_open",
      "/_calls/crops/delete",
    ],
    refused: [
      (signed_out, "/_calls/account/me"),
      (copy clerk, only_for_admins),
      (clerk, "/_calls/garden/update"),
    ],
    leavers: [(leaver, admin.new_call(Server.people.set_disabled(leaver_id, true)))],
  }
}

// The test knows a leak by the name in it.
fn note_from(name: Str) -> Note { Note.of("Done by {name}.") else panic("that's short enough") }
