// The three moments in a crop's life that tasks are tied to, and when they came for one sowing.
import time { Date }

// The noun completes "10 days after …".
pub table Milestone | label: Str | noun: Str {
  sown              | "Sown"     | "sowing"
  sprouted          | "Sprouted" | "sprouting"
  flowered          | "Flowered" | "flowering"
}

pub table Milestone.previous(self) -> Milestone? {
  :sown     => none
  :sprouted => Milestone.sown
  :flowered => Milestone.sprouted
}

pub table Milestone.next(self) -> Milestone? {
  :sown     => Milestone.sprouted
  :sprouted => Milestone.flowered
  :flowered => none
}

// A crop is sown before it sprouts, and sprouts before it flowers, though two may fall on one day.
pub data Dates { sown: Date? = none, sprouted: Date? = none, flowered: Date? = none }
  where follows(sprouted, sown) and follows(flowered, sprouted)

fn follows(later: Date?, earlier: Date?) -> Bool {
  day = later else return true
  earlier is some(first) and first <= day
}

pub fn Dates.on(self, milestone: Milestone) -> Date? {
  match milestone {
    :sown => @sown
    :sprouted => @sprouted
    :flowered => @flowered
  }
}

// The rules about dates rely on `on` as much as the code does, so it has a claim of its own.
pub proof fn each_milestone_has_its_own_date(dates: Dates) {
  claim dates.on(:sown) == dates.sown
    and dates.on(:sprouted) == dates.sprouted
    and dates.on(:flowered) == dates.flowered
}

// Returns none if the dates would be out of order.
pub fn Dates.changed(self, milestone: Milestone, date: Date?) -> Dates? {
  claim if result is some(dates) {
    every other: Milestone {
      dates.on(other) == if other == milestone { date } else { @on(other) }
    }
  }

  sown = if milestone is :sown { date } else { @sown }
  sprouted = if milestone is :sprouted { date } else { @sprouted }
  flowered = if milestone is :flowered { date } else { @flowered }
  if not follows(sprouted, sown) or not follows(flowered, sprouted) { return none }
  Dates { sown, sprouted, flowered }
}

// `Sowing.set_date` claims to accept whatever `changed` does, so this says what that is.
pub proof fn only_dates_out_of_order_are_refused(dates: Dates, date: Date?) {
  claim (dates.changed(:sown, date) is none) == is_out_of_order(date, dates.sprouted)
  claim (dates.changed(:sprouted, date) is none)
    == (is_out_of_order(dates.sown, date) or is_out_of_order(date, dates.flowered))
  claim (dates.changed(:flowered, date) is none) == is_out_of_order(dates.sprouted, date)
}

spec fn is_out_of_order(earlier: Date?, later: Date?) -> Bool {
  match (earlier, later) {
    (_, none) => false
    (none, some(_)) => true
    (some(start), some(end)) => end < start
  }
}

// The furthest milestone that has been recorded.
pub fn Dates.reached(self) -> Milestone? { Milestone.all.last_where(it => @on(it) is not none) }

// The first milestone that hasn't been.
pub fn Dates.awaited(self) -> Milestone? { Milestone.all.first_where(it => @on(it) is none) }
