import tasks
import test_tabs { css, open_tab }
import server/scenarios { TestClient, anonymous, checkpoint, day, move_clock }
import ./account { joined, mailed_code, signed_in }
import ./main { play }
import ./people
import ./reset
import ./roles { Role }
import ./roster

// Returns someone whom the admin has invited, and their account's id.
pub fn invited(name: Str, role: Role = :learner) -> (TestClient, Text) {
  (id, code) = send_invitation(signed_in("admin"), name, role)
  anonymous().send(Server.reset.set_password(code, "a-password"))
  (signed_in(name), id)
}

// Returns the new account's id, and the code that was mailed to it.
pub fn send_invitation(staff: TestClient, name: Str, role: Role = :learner) -> (Text, Text) {
  since = checkpoint()
  staff.send(Server.people.invite(name, "{name}@example.com", role))
  (id_of(staff, name), mailed_code(name, since))
}

pub fn id_of(staff: TestClient, name: Str) -> Text {
  everyone = staff.send(Server.people.list())
  copy (everyone.first_where(it => it.email == "{name}@example.com") else panic("not listed")).id
}

test "an admin invites someone as a mentor, demotes them, and disables them"
    with scenarios, test_tabs {
  play(() => {
    (office, since) = (signed_in("admin").open_tab("/account"), checkpoint())
    office.click("Account menu")
    office.click("People")
    office.type("Their name", "ann")
    office.type("Their email", "ann@example.com")
    office.type("Their role", "mentor")
    office.click("Invite")
    anonymous().send(Server.reset.set_password(mailed_code("ann", since), "a-password"))

    ann = signed_in("ann")
    expect ann.send(Server.people.list()).size == 2
    office.click("Manage ann@example.com")
    office.click("Make learner")
    expect ann.send(Server.people.list()) fails e and e.kind is :forbidden
    office.click("Manage ann@example.com")
    office.click("Disable")
    expect ann.send(Server.people.list()) fails e and e.kind is :signed_out
  })
}

test "a mentor withdraws an invitation, which ends its link and frees its address"
    with scenarios, test_tabs {
  play(() => {
    (mo, _) = invited("mo", :mentor)
    (_, code) = send_invitation(mo, "ann")
    expect mo.send(Server.roster.overview()).not_started == ["ann"]
    office = mo.open_tab("/people")
    office.click("Manage ann@example.com")
    office.click("Withdraw invitation")
    expect not office.is_visible("Manage ann@example.com")
    expect mo.send(Server.people.list()).map(it => it.name) == ["Admin", "mo"]
    expect mo.send(Server.roster.overview()).not_started.is_empty()

    expect anonymous().send(Server.reset.set_password(code, "a-password")) fails e
      and e.kind is :invalid
    expect joined("ann").send(Server.account.me()).name == "ann"
  })
}

test "an invitation that was accepted while the list was open isn't withdrawn" with scenarios {
  play(() => {
    admin = signed_in("admin")
    (id, code) = send_invitation(admin, "ann")
    anonymous().send(Server.reset.set_password(code, "a-password"))
    expect admin.send(Server.people.withdraw(id)) fails e and e.code == "in_use"
    expect signed_in("ann").send(Server.account.me()).name == "ann"
  })
}

test "neither a learner nor a mentor withdraws a mentor's invitation" with scenarios {
  play(() => {
    (id, code) = send_invitation(signed_in("admin"), "ann", :mentor)
    (other, _) = invited("bo", each(Role.learner, Role.mentor))
    expect other.send(Server.people.withdraw(id)) fails e and e.kind is :forbidden
    anonymous().send(Server.reset.set_password(code, "a-password"))
    expect signed_in("ann").send(Server.account.me()).is_mentor
  })
}

test "when an invitation is accepted as it's withdrawn, just one of those happens" with scenarios {
  play(() => {
    admin = signed_in("admin")
    (id, code) = send_invitation(admin, "ann")
    simulate(only: [], () => {
      racers = [
        admin.new_call(Server.people.withdraw(id)),
        anonymous().new_call(Server.reset.set_password(code, "a-password")),
      ]
      worked = tasks.map_index(racers.size, i => racers[i].send().status() < 300)
      expect worked[0] != worked[1]
      names = admin.send(Server.people.list()).map(it => it.name)
      expect names.size == (if worked[0] { 1 } else { 2 }) and names.has("ann") == worked[1]
    })
  })
}

test "mentors can't give a role, or change their equals or an admin" with scenarios {
  play(() => {
    ((ann, _), _) = (invited("ann", :mentor), invited("bo", :mentor))
    inviting = Server.people.invite("cy", "cy@example.com", :mentor)
    expect ann.send(inviting) fails e and e.kind is :forbidden
    for person in ann.send(Server.people.list()) {
      expect ann.send(Server.people.set_disabled(person.id, true)) fails e and e.kind is :forbidden
    }
  })
}

test "an admin can disable another, even the first, but not themselves" with scenarios {
  play(() => {
    ((ann, ann_id), first) = (invited("ann", :admin), signed_in("admin"))
    ann.send(Server.people.set_disabled(id_of(ann, "admin"), true))
    expect first.send(Server.people.list()) fails e and e.kind is :signed_out
    expect ann.send(Server.people.set_disabled(ann_id, true)) fails e and e.kind is :forbidden
  })
}

// ## When an admin is removed

pub type Removal = disable | demote(Role)

pub const removals: List<Removal> = [:disable, :demote(:mentor), :demote(:learner)]

pub fn remove(admin: TestClient, id: Str, removal: Removal) {
  match removal {
    :disable => admin.send(Server.people.set_disabled(id, true))
    :demote(role) => admin.send(Server.people.set_role(id, role))
  }
}

// Tries an invitation's link, and returns whether it worked.
pub fn accepts(code: Str) -> Bool {
  anonymous().send(Server.reset.set_password(code, "a-password")) catch refusal {
    expect refusal.kind is :invalid
    return false
  }

  true
}

test "removing an admin withdraws their invitations to be a mentor or an admin, for good"
    with scenarios, test_tabs {
  removal = each(removals)
  play(() => {
    (mo, (pat, pat_id)) = (signed_in("admin"), invited("pat", :admin))
    (_, quins) = send_invitation(pat, "quin", :admin)
    (_, tams) = send_invitation(pat, "tam", :mentor)
    (_, lees) = send_invitation(pat, "lee")
    expect accepts(send_invitation(pat, "val", :mentor).1)
    (_, sams) = send_invitation(mo, "sam", :mentor)
    (uma_id, umas) = send_invitation(mo, "uma")
    pat.send(Server.people.set_role(uma_id, :admin))

    remove(mo, pat_id, removal)
    expect mo.open_tab("/people").texts(css(".list small"))[2..] == [
      "lee@example.com · learner, invited",
      "val@example.com · mentor",
      "sam@example.com · mentor, invited",
    ]
    for code in [quins, tams, umas] { expect not accepts(code) }
    mo.send(Server.people.set_disabled(pat_id, false))
    mo.send(Server.people.set_role(pat_id, :admin))
    for code in [quins, tams, umas] { expect not accepts(code) }

    expect accepts(lees) and accepts(sams)
    expect signed_in("val").send(Server.account.me()).is_mentor
    expect accepts(send_invitation(mo, "quin", :admin).1)
    expect signed_in("quin").send(Server.account.me()).is_admin
  })
}

test "an admin who sets an invitation's role becomes its sponsor" with scenarios {
  is_pat_removed = each(true, false)
  play(() => {
    (mo, (pat, pat_id)) = (signed_in("admin"), invited("pat", :admin))
    (quin_id, code) = send_invitation(pat, "quin", :admin)
    mo.send(Server.people.set_role(quin_id, :mentor))
    if is_pat_removed {
      remove(mo, pat_id, :disable)
      expect accepts(code)
      quin = signed_in("quin").send(Server.account.me())
      expect quin.is_mentor and not quin.is_admin
    } else {
      remove(pat, id_of(pat, "admin"), :disable)
      expect not accepts(code)
    }
  })
}

test "an invitation that's disabled or has expired is withdrawn too, so it can't be revived"
    with scenarios {
  play(() => {
    (mo, (pat, pat_id)) = (signed_in("admin"), invited("pat", :admin))
    (quin_id, _) = send_invitation(pat, "quin", :admin)
    if each(true, false) { remove(mo, quin_id, :disable) } else { move_clock(8 * day) }
    remove(mo, pat_id, :disable)
    expect mo.send(Server.people.list()).map(it => it.name) == ["Admin", "pat"]
  })
}

test "an admin who invites and promotes as they're removed leaves no invitation behind"
    with scenarios {
  removal = each(removals)
  play(() => {
    (mo, (pat, pat_id)) = (signed_in("admin"), invited("pat", :admin))
    (uma_id, _) = send_invitation(mo, "uma")
    (_, tams) = send_invitation(pat, "tam", :mentor)
    simulate(only: [], () => {
      worked = tasks.map_index(4, at => match at {
        0 => pat.post_call(Server.people.invite("quin", "quin@example.com", :admin)).status() == 200
        1 => pat.post_call(Server.people.set_role(uma_id, :admin)).status() == 200
        2 => accepts(tams)
        else => {
          remove(mo, pat_id, removal)
          true
        }
      })

      left = mo.send(Server.people.list())[2..].map(it => (it.name, it.role, it.is_invited))
      expect left.has(("uma", :learner, true)) == not worked[1]
      expect left.has(("tam", :mentor, false)) == worked[2]
      expect left.size == [not worked[1], worked[2]].count(it => it)
    })
  })
}
