// Three admins invite people, change their roles and remove each other, in generated orders. After
// each step, People has to agree with a plain model of who sponsors each invitation.
import server/scenarios { TestClient }
import ./account { signed_in }
import ./main { play }
import ./people { Removal, accepts, id_of, invited, remove, send_invitation }
import ./roles { Role }

with scenarios

type Admin = admin | pat | ray
type Guest = quin | tam

type Step =
  | invite(by: Admin, Guest, Role)
  | give_role(by: Admin, Guest, Role)
  | accept(Guest)
  | remove_and_restore(Admin, Removal)

data Account { role: Role, is_invited: Bool, sponsor: Admin }

type Office {
  admins: List<TestClient>,
  accounts: Map<Guest, Account> = Map(),  // what the model expects
  codes: Map<Guest, Text> = Map(),        // the last that each was mailed
}

fn Office.apply(edit self, step: Step) {
  match step {
    :invite(by, guest, role) => {
      if @accounts.get(guest)?.is_invited == false { return }
      @codes[guest] = send_invitation(@admins[Int(by)], guest.name, role).1
      @accounts[guest] = Account { role, is_invited: true, sponsor: by }
    }
    :give_role(by, guest, role) => {
      edit it = @accounts.get(guest) else return
      @admins[Int(by)].send(Server.people.set_role(id_of(@admins[0], guest.name), role))
      it = Account { ..it, role, sponsor: by }
    }
    :accept(guest) => {
      code = @codes.get(guest) else return
      expect accepts(code) == (@accounts.get(guest)?.is_invited == true)
      if edit @accounts.get(guest) is some(it) { it.is_invited = false }
    }
    :remove_and_restore(_, :demote(:admin)) => {}
    :remove_and_restore(who, removal) => {
      (other, id) = (copy @admins[(Int(who) + 1) % 3], id_of(@admins[0], who.name))
      remove(other, id, removal)
      @accounts.retain((_, it) => not it.is_invited or it.role is :learner or it.sponsor != who)
      @compare(other)

      other.send(Server.people.set_disabled(id, false))
      other.send(Server.people.set_role(id, :admin))
      @admins[Int(who)] = signed_in(who.name)
    }
  }
}

fn Office.compare(self, admin: TestClient) {
  everyone = admin.send(Server.people.list())
  for guest in Guest.all {
    expect everyone.first_where(it => it.name == guest.name).map(it => (it.role, it.is_invited))
      == @accounts.get(guest).map(it => (it.role, it.is_invited))
  }
}

// Each run ends by removing an admin and trying every link, so that short ones tell something too.
test "an invitation to be a mentor or an admin lasts just as long as its sponsor is an admin" (
  steps: List<Step>,
  leaver: Admin,
  removal: Removal,
) {
  set_time_limit(2m)
  opening: List<Step> = [:invite(:pat, :quin, :admin), :invite(:ray, :tam, :learner)]
  ending: List<Step> = [:remove_and_restore(leaver, removal), :accept(:quin), :accept(:tam)]
  play(() => {
    admins = [signed_in("admin"), invited("pat", :admin).0, invited("ray", :admin).0]
    var office = Office { admins }
    for step in opening + steps + ending {
      office.apply(step)
      office.compare(office.admins[0])
    }
  })
}
