// What a mentor writes. A form shows the message that follows each `where`.
import ./milestones { Milestone }

pub type CropName = Text
  where not it.is_blank() and it.char_count() <= 60, "Enter a name of up to 60 characters."

pub type Advice = Text where it.char_count() <= 2_000, "Keep this to 2,000 characters."

// What a crop is grown for, which decides how it's drawn.
pub table CropKind | label: Str {
  pods             | "Beans and peas"
  leaves           | "Leaves and herbs"
  roots            | "Roots"
  fruit            | "Fruiting plants"
  flowers          | "Flowers"
}

pub type UsualDays = Int where 1 <= it <= 365, "Choose from 1 to 365 days."

pub data DayRange { first: UsualDays, last: UsualDays }
  where first <= last, "The first number can't be greater than the second."

// How long a crop usually takes. Each range is counted from the milestone before.
pub data UsualTimes { to_sprout: DayRange? = none, to_flower: DayRange? = none }

pub fn UsualTimes.until(self, milestone: Milestone) -> DayRange? {
  match milestone {
    :sown => none
    :sprouted => @to_sprout
    :flowered => @to_flower
  }
}

pub data CropDetails {
  name: CropName,
  kind: CropKind = :pods,
  about: Advice,
  usual_times: UsualTimes = UsualTimes {},
}

pub type TaskTitle = Text
  where not it.is_blank() and it.char_count() <= 80, "Say what to do, in up to 80 characters."

pub type DaysAfter = Int where 0 <= it <= 365, "Choose from 0 to 365 days."

pub data Task {
  title: TaskTitle,
  milestone: Milestone = :sown,
  days_after: DaysAfter = 7,
  instructions: Advice,
}

// Sorts tasks in the order that a learner meets them.
pub fn Task.place_in_course(self) -> (Int, Int) { (Int(@milestone), @days_after) }

pub fn Task.timing(self) -> Text {
  if @days_after == 0 { return "On the day of {@milestone.noun}" }
  "{@days_after.with_noun("day", "days")} after {@milestone.noun}"
}

expect Task { title: "Thin", milestone: :sprouted, days_after: 10, instructions: "" }.timing()
  == "10 days after sprouting"

expect Task { title: "Label", days_after: 0, instructions: "" }.timing() == "On the day of sowing"
