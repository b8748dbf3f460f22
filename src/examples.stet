// Three ready-made crops, so that a new garden doesn't begin with an empty course.
import calls
import server/backend { Staff, Tx }
import ../share/course { Advice, CropDetails, DayRange, DaysAfter, Task, TaskTitle, UsualTimes }
import ../share/milestones { Milestone }
import ./state { Crop, State }

// They begin closed, so that a mentor can fit them to the local climate first.
export mutation add(_: Staff, edit db: State, edit tx: Tx) {
  if db.crops.size() > 0 { fail calls.invalid("The course already has crops.") }
  for (details, tasks) in [beans(), sunflowers(), tomatoes()] {
    var crop = Crop { details }
    for it in tasks { crop.tasks[tx.new_id()] = it }
    db.crops.insert(tx.new_id(), crop)
  }
}

fn after(
  milestone: Milestone,
  days_after: DaysAfter,
  title: TaskTitle,
  instructions: Advice,
) -> Task {
  Task { title, milestone, days_after, instructions }
}

fn beans() -> (CropDetails, List<Task>) {
  about: Advice = "A forgiving first crop. Sow 3 cm deep once the frosts are over, and expect shoots in one to two weeks."
  usual_times = UsualTimes {
    to_sprout: DayRange { first: 7, last: 14 },
    to_flower: DayRange { first: 35, last: 50 },
  }

  (
    CropDetails { name: "Bush beans", kind: :pods, about, usual_times },
    [
      after(
        :sown,
        1,
        "Water in and label the row",
        "Water gently until the soil is damp a finger deep. Write the variety and the date on a label.",
      ),
      after(
        :sprouted,
        3,
        "Check for slugs",
        "Look under the leaves in the evening. Note any holes or trails, and what you did about them.",
      ),
      after(
        :sprouted,
        10,
        "Thin the seedlings",
        "Leave the strongest plant every 10 cm. Snip the rest, since pulling disturbs the roots.",
      ),
      after(
        :flowered,
        4,
        "Water deeply and mulch",
        "Dry soil now makes the flowers drop. Soak the row, and cover the soil with straw.",
      ),
      after(
        :flowered,
        18,
        "Pick the first pods",
        "Pick them pencil thin, before the beans bulge. How many did you get?",
      ),
    ],
  )
}

fn sunflowers() -> (CropDetails, List<Task>) {
  about: Advice = "Quick, tall and loved by bees. Sow 2 cm deep in the sunniest part of your plot."
  usual_times = UsualTimes {
    to_sprout: DayRange { first: 7, last: 14 },
    to_flower: DayRange { first: 60, last: 90 },
  }

  (
    CropDetails { name: "Sunflowers", kind: :flowers, about, usual_times },
    [
      after(
        :sown,
        2,
        "Cover against birds",
        "Lay netting or twigs over the row until the shoots are up.",
      ),
      after(:sprouted, 14, "Thin to one plant a station", "Leave 45 cm between plants."),
      after(
        :sprouted,
        35,
        "Stake the stems",
        "Push a cane in a hand's width from each stem, and tie it loosely.",
      ),
      after(
        :flowered,
        7,
        "Count the visitors",
        "Watch one flower for ten minutes. Which insects came, and how many?",
      ),
      after(
        :flowered,
        45,
        "Save the seeds",
        "Cut a head once its back has turned brown, and dry it indoors.",
      ),
    ],
  )
}

fn tomatoes() -> (CropDetails, List<Task>) {
  about: Advice =
    "A longer project that starts on a windowsill. Sow in pots six weeks before the last frost."
  usual_times = UsualTimes {
    to_sprout: DayRange { first: 5, last: 12 },
    to_flower: DayRange { first: 55, last: 75 },
  }

  (
    CropDetails { name: "Tomatoes", kind: :fruit, about, usual_times },
    [
      after(:sown, 1, "Find a warm spot", "Cover the pots, and keep them at about 20 °C."),
      after(
        :sprouted,
        2,
        "Move into the light",
        "Take off the cover, and give them your brightest window.",
      ),
      after(
        :sprouted,
        21,
        "Pot on",
        "Hold each seedling by a leaf, and bury it up to its first leaves in a pot of its own.",
      ),
      after(
        :sprouted,
        50,
        "Harden off and plant out",
        "Put them outside by day for a week first. Plant 50 cm apart, each with a cane.",
      ),
      after(
        :flowered,
        7,
        "Pinch out side shoots",
        "Remove the shoots that grow between the stem and each leaf.",
      ),
      after(
        :flowered,
        60,
        "Taste the first tomato",
        "Wait until it's fully colored, and comes away with a gentle twist.",
      ),
    ],
  )
}
