// The tree of the day, and the run of days that have been kept.
import time { Date, DayNumber }
import ../forest { Tree, Wood }
import ./progress { Progress }

const first_number = 5000
const first_day = Date { year: 2027, month: 1, day: 1 }

// Monday is 1.
table wood_on(weekday: Int) -> Wood {
  1..=2 => :birch
  3..=4 => :beech
  5..=6 => :pine
  else  => :oak
}

pub fn tree_on(date: Date) -> Tree {
  claim result.wood != :hazel and 5000 <= result.number <= 9999

  wood = wood_on(date.weekday())
  days = time.days_between(first_day, date)
  Tree { wood, number: first_number + days.floor_mod(wood.tree_count() - first_number + 1) }
}

// `won` has the ids in `progress.solved`, which would be slow to search for each day of a long run.
fn is_kept(progress: Progress, won: Set<Text>, day: DayNumber) -> Bool {
  date = Date.from_day_number(day)
  id = tree_on(date).id()

  // A win with no date is from before records were kept, and counts as earlier.
  won.has(id) and progress.records.get(id)?.won_on.map(won_on => won_on <= date) != false
}

spec fn was_won_in_time(progress: Progress, day: DayNumber) -> Bool {
  date = Date.from_day_number(day)
  progress.solved.has(tree_on(date).id())
    and if progress.record_for(tree_on(date).id()).won_on is some(won_on) { won_on <= date }
}

// The number of kept days in a row that end today, or else yesterday.
pub fn run_of_days(progress: Progress, today: Date) -> Int {
  spec last = today.day_number() - if was_won_in_time(progress, today.day_number()) { 0 } else { 1 }
  claim result >= 0
  claim every day: DayNumber {
    if last - result <= day <= last { was_won_in_time(progress, day) == (day > last - result) }
  }

  won = Set.of(progress.solved)
  end = today.day_number() - if is_kept(progress, won, today.day_number()) { 0 } else { 1 }
  var run = 0
  while DayNumber.of(end - run) is some(day) and is_kept(progress, won, day) { run += 1 }
  run
}
