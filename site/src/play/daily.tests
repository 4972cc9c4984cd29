import ./saves

fn date_of(text: Str) -> Date { Date.parse(text) else panic("{text}") }

fn id_on(date: Str) -> Text { tree_on(date_of(date)).id() }

test "the tree of the day follows the week, and its number goes round in both directions" {
  week = date_of("2027-01-04").through(date_of("2027-01-10")).map(date => tree_on(date).id())
  expect week.join(" ")
    == "birch-5003 birch-5004 beech-5005 beech-5006 pine-5007 pine-5008 oak-5009"
  expect ["2027-01-01", "2026-12-31"].map(id_on) == ["pine-5000", "beech-9999"]
  expect ["2040-09-08", "2040-09-09"].map(id_on) == ["pine-9999", "oak-5000"]
  expect ["2013-04-24", "2013-04-23"].map(id_on) == ["beech-5000", "birch-9999"]
}

test "each day's number is one more than the last one's" (day: DayNumber) {
  date = Date.from_day_number(day)
  next = date.plus_days(1) else return
  number = tree_on(date).number
  expect tree_on(next).number == if number == 9999 { 5000 } else { number + 1 }
}

// Each win is a tree's id and its date, which is empty if it's from before records were kept.
fn progress_with(wins: [(Text, Text)]) -> Progress {
  records = wins
    .filter(((_, date)) => not date.is_empty())
    .map(((id, date)) => saves.record(id, won_on: date))
  saves.progress_in(saves.text(solved: wins.map(win => win.0), records: records))
}

type Win = never_won | early | on_the_day | late | undated

test "the run agrees with a count back through a list of days" (wins: List<Win>) {
  today = date_of("2027-01-03")
  var dated = List<(Text, Text)>()
  for days_ago, win in wins {
    if win == :never_won { continue }
    date = today.plus_days(-days_ago) else panic("that's a date")
    won_on = date.plus_days(Int(win == :late) - Int(win == :early)) else panic("so is that")
    dated.push((tree_on(date).id(), if win == :undated { "" } else { "{won_on}" }))
  }

  days = wins.map(win => if win is :never_won | :late { "." } else { "k" }).join("")
  expect run_of_days(progress_with(dated), today)
    == (days.strip_prefix(".") else days).cut('.').0.size
}
