import tasks as concurrent
import server/scenarios
import ./account { signed_in }
import ./crops
import ./main { play }
import ./scenes { open_weedy_beans }
import ./tasks

test "when the last two tasks are removed as a crop is opened, just one of the three is refused"
    with scenarios {
  play(() => {
    admin = signed_in("admin")
    id = open_weedy_beans(admin, 2)
    admin.send(Server.crops.set_open(id, false))
    both = admin.send(Server.crops.one(id)).tasks
    simulate(only: [], () => {
      racers = both.map(it => admin.new_call(Server.tasks.remove(id, Seen.of(it))))
        + [admin.new_call(Server.crops.set_open(id, true))]
      replies = concurrent.map_index(racers.size, i => racers[i].send())
      expect replies.count(reply => reply.status() < 300) == 2
      crop = admin.send(Server.crops.one(id))
      expect crop.tasks.size == if crop.is_open { 1 } else { 0 }
    })
  })
}
