import test_tabs { css }
import server/scenarios { TestClient, anonymous, kill, start, wait }
import ./account { joined, signed_in }
import ./main { play }
import ./photo_samples {
  Format, bare_exif, camera_exif, exif_part, exif_segment, file, picture, xmp,
}
import ./scenes { badges, hand_in, open_beans, photo, sprouted, task_id, task_named }
import ./sowings
import ./tasks
import ./endings

with scenarios

test "a learner hands a task in, which stops it being late, and adds to the report" with test_tabs {
  play(() => {
    ann = joined("ann")
    tab = ann.open_tab("/sowings/{sprouted(ann, open_beans(signed_in("admin")))}")
    tab.click("Write my report: Thin")
    tab.type(css("textarea"), " ")
    tab.click("Hand in")
    expect tab.is_visible("Say what you did.")
    tab.type(css("textarea"), "Kept six.")
    tab.click("Hand in")
    expect badges(tab) == ["17 days late", "Handed in", "No deadline yet"]

    tab.click("Add to my report: Thin")
    tab.type(css("textarea"), "Make that five.")
    tab.click("Hand in")
    expect tab.texts(css(".messages .prose")) == ["Kept six.", "Make that five."]
    expect tab.texts(css(".byline"))[0] == "ann reported · Mon, Mar 1"
    expect not tab.is_visible("Write my report: Pick")
  })
}

test "nobody reports before the milestone, for someone else, or on a task that's gone" {
  play(() => {
    (admin, ann) = (signed_in("admin"), joined("ann"))
    beans = open_beans(admin)
    id = sprouted(ann, beans)
    expect hand_in(ann, id, "Pick") fails e and e.message.contains("Record the day of flowering")
    expect hand_in(admin, id, "Thin") fails e and e.kind is :forbidden

    thin = task_named(admin, beans, "Thin")
    admin.send(Server.tasks.remove(beans, calls.Seen.of(thin)))
    expect ann.send(Server.reports.send(id, thin.id, "Done.", none)) fails e
      and e.message == "That task has been removed from the course."
  })
}

test "a report is saved once, whatever the network does" with test_tabs {
  play(() => {
    ann = joined("ann")
    tab = ann.open_tab("/sowings/{sprouted(ann, open_beans(signed_in("admin")))}")
    tab.click("Write my report: Thin")
    tab.type(css("textarea"), "Kept six.")
    tab.set_network(each(:lost_request(1), :lost_reply(1), :repeat(5s)))
    tab.click("Hand in")
    wait(45s)
    expect tab.texts(css(".messages .prose")) == ["Kept six."]
  })
}

test "a photo is seen only by its learner and the mentors, and stays on record" with test_tabs {
  play(() => {
    (admin, ann, bo) = (signed_in("admin"), joined("ann"), joined("bo"))
    id = sprouted(ann, open_beans(admin))
    hand_in(ann, id, "Thin")
    tab = ann.open_tab("/sowings/{id}")
    tab.add_file("row.png", "image/png", photo().bytes)
    tab.click("Add to my report: Thin")
    tab.type(css("textarea"), "Here they are.")
    tab.type(css("input[type=file]"), "row.png")
    tab.click("Hand in")
    address = tab.attribute(css(".messages img"), "src") else panic("the photo isn't shown")
    tab.click("Enlarge ann's photo")
    expect tab.attribute(css("dialog img"), "src") == address
    tab.close()

    _ = ann.send(Server.endings.start_again(id, ""))
    kill()
    start([])
    expect ann.get(address).bytes() == photo().bytes and admin.get(address).status() == 200
    expect bo.get(address).status() == 404 and anonymous().get(address).status() == 401
  })
}

test "a file that isn't a picture is refused, whatever it's called" {
  play(() => {
    ann = joined("ann")
    id = sprouted(ann, open_beans(signed_in("admin")))
    script = calls.Upload { ..photo(), bytes: concat(["<script>alert(1)</script>"]) }
    expect ann.send(Server.reports.send(id, task_id(ann, id, "Thin"), "Look.", script)) fails e
      and e.message.contains("Choose a photo")
    expect ann.send(Server.sowings.one(id)).threads.is_empty()
  })
}

test "a photo may be as large as the form says, and no larger" with test_tabs {
  set_time_limit(2m)
  play(() => {
    ann = joined("ann")
    tab = ann.open_tab("/sowings/{sprouted(ann, open_beans(signed_in("admin")))}")
    size = each(10_000_000, 10_000_001)
    tab.add_file(
      "row.png",
      "image/png",
      photo().bytes + List.filled(size - photo().bytes.size, u8(0)),
    )
    tab.click("Write my report: Thin")
    tab.type(css("textarea"), "Here they are.")
    tab.type(css("input[type=file]"), "row.png")
    tab.click("Hand in")
    wait(5s)
    expect badges(tab)[1] == if size == 10_000_000 { "Handed in" } else { "2 days late" }
    expect size == 10_000_000 or tab.has_text(css(".task form"), "too large")
  })
}

// Reports on the thinning with this file, and returns the address of its photo.
fn send_file(learner: TestClient, id: Str, bytes: [u8]) -> Text {
  thinning = task_id(learner, id, "Thin")
  learner.send(Server.reports.send(id, thinning, "Look.", calls.Upload { ..photo(), bytes }))
  "/photos/{id}/{thinning}/{learner.send(Server.sowings.one(id)).threads[0].messages.size - 1}"
}

test "a JPEG loses its positions and what follows it, but is still turned the same way" {
  play(() => {
    (admin, ann) = (signed_in("admin"), joined("ann"))
    first = file(:jpeg, [exif_segment(camera_exif(6)), xmp(:jpeg)] + picture(:jpeg))
    second = file(:jpeg, [exif_segment(camera_exif(1))] + picture(:jpeg))
    address = send_file(ann, sprouted(ann, open_beans(admin)), first + second)
    for viewer in [ann, admin] {
      expect not viewer.get(address).bytes().contains(photo_samples.position)
      expect viewer.get(address).bytes()
        == file(:jpeg, [exif_segment(bare_exif(6))] + picture(:jpeg))
    }
  })
}

test "a PNG, a WebP and a GIF each come back as the same picture, with no position" {
  format = each(Format.png, Format.webp, Format.gif)
  play(() => {
    (admin, ann) = (signed_in("admin"), joined("ann"))
    sent = file(format, picture(format) + [xmp(format)])
    address = send_file(ann, sprouted(ann, open_beans(admin)), sent)
    expect admin.get(address).bytes() == file(format, picture(format))
  })
}

test "a JPEG that's cut off in its Exif is refused at the photo field, and the words stay"
    with test_tabs {
  play(() => {
    ann = joined("ann")
    id = sprouted(ann, open_beans(signed_in("admin")))
    cut_off = file(:jpeg, [exif_segment(camera_exif(6))] + picture(:jpeg))[..60].list()
    expect send_file(ann, id, cut_off) fails e and e.field == "photo"

    tab = ann.open_tab("/sowings/{id}")
    tab.add_file("row.jpg", "image/jpeg", cut_off)
    tab.click("Write my report: Thin")
    tab.type(css("textarea"), "Kept six.")
    tab.type(css("input[type=file]"), "row.jpg")
    tab.click("Hand in")
    expect tab.has_text(css(".task form div:has(input[type=file])"), "That photo is damaged")
    expect tab.value(css("textarea")) == "Kept six."
    expect ann.send(Server.sowings.one(id)).threads.is_empty()
  })
}

test "a photo's name isn't kept, since that can tell its place too" {
  play(() => {
    ann = joined("ann")
    id = sprouted(ann, open_beans(signed_in("admin")))
    thinning = task_id(ann, id, "Thin")
    named = calls.Upload { ..photo(), client_file_name: "12-Elm-Street.png" }
    ann.send(Server.reports.send(id, thinning, "Look.", named))
    reply = ann.get("/photos/{id}/{thinning}/0")
    expect reply.header("content-type") == "image/png"
    expect reply.contains("photo.png") and not reply.contains("Elm")
  })
}

type Orientation = u8 where 1 <= it <= 8
data Addition { place: u8, kind: u8, letter: u8 }

test "whatever is added to a photo, just its picture, colors and orientation come back" (
  orientation: Orientation?,
  additions: List<Addition>,
  trailer: List<u8>,
) {
  set_time_limit(2m)
  play(() => {
    ann = joined("ann")
    id = sprouted(ann, open_beans(signed_in("admin")))
    for format in Format.all {
      var sent = photo_samples.full_picture(format)
      var kept = copy sent
      if orientation is some(turn) and format is not :gif {
        sent.insert(1, exif_part(format, camera_exif(turn)))
        kept.insert(1, exif_part(format, bare_exif(turn)))
      }

      for it in additions {
        choices = photo_samples.telling_parts(format, it.letter)
        sent.insert(it.place % (sent.size + 1), choices[it.kind % choices.size])
      }

      address = send_file(ann, id, file(format, sent) + trailer)
      expect ann.get(address).bytes() == file(format, kept)
    }
  })
}
