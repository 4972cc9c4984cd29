// The tree of the day on the page, at dates and in time zones of the tests' choosing.
import clock { FakeClock }
import test_tabs { css, open_blank_tab, wait }
import time
import ./helpers { Sitting, open_begun_list, sit_at }

with test_tabs, Clock = FakeClock { ms: 1_798_502_400_000 }

// The clock starts on 29 December 2026. A long wait is only quick with no page open.
fn wait_until(moment: Str) {
  // A page's clock would count a wait twice if it came before the test's first tab.
  open_blank_tab(browser: "spare").close()
  wait((time.parse(moment) else panic("{moment}")) - Clock.now())
}

// Each zone has a browser of its own.
fn sit_at_today(zone: Str) -> Sitting { sit_at("today", browser: zone, zone: zone) }

test "the address of today's tree becomes its own, by the player's date, early or late" {
  set_time_limit(180s)
  (zone, offset) = each(("Pacific/Auckland", "+13:00"), ("America/Los_Angeles", "-08:00"))
  days = [("2026-12-31", "beech-9999"), ("2027-01-09", "pine-5008"), ("2027-01-10", "oak-5009")]
  for (date, id) in days {
    for hour in ["00:01", "23:59"] {
      wait_until("{date}T{hour}:00{offset}")
      tab = sit_at_today(zone).tab
      expect tab.address() == "/?tree={id}"
      tab.close()
    }
  }
}

const offer = css(".today button")

test "midnight changes what the book offers, but not the open tree" {
  set_time_limit(120s)
  wait_until("2027-01-09T23:59:57+13:00")
  tab = sit_at_today("Pacific/Auckland").tab
  for button in ["Hint", "Field book"] { tab.click(button) }
  expect tab.name_of(offer) == "Pine no. 5008, begun, 1 hint"
  expect tab.texts(css(".book h3"))[0] == "Tree of the day"
  wait(4s)
  expect tab.name_of(offer) == "Oak no. 5009, new"
  expect tab.address() == "/?tree=pine-5008" and tab.is_visible("Do it")
  tab.click(offer)
  expect tab.texts(css("h2")) == ["Oak no. 5009"]
  tab.back()
  expect tab.texts(css("h2")) == ["Pine no. 5008"]
}

test "the tree of the day is new as soon as it's forgotten" {
  set_time_limit(120s)
  wait_until("2027-01-09T12:00:00Z")
  pine = sit_at_today("UTC")
  tab = pine.tab
  pine.tap("A1")
  open_begun_list(tab)
  expect tab.name_of(offer) == "Pine no. 5008, begun"
  for button in ["Forget Pine no. 5008", "Forget it"] { tab.click(button) }
  expect tab.name_of(offer) == "Pine no. 5008, new"
}

// Wins some trees late in the evening, when it's already the next day in UTC, and reads the run.
fn run_after(day: Int, wins: [Str], hour: Int = 22) -> Text {
  wait_until("2027-01-{day}T{hour}:00:00-08:00")
  sitting = sit_at_today("America/Los_Angeles")
  for tree in wins {
    sitting.go_to(tree)
    sitting.solve_by_hints()
  }

  sitting.tab.click("Field book")
  run = sitting.tab.texts(css(".run")).join("")
  sitting.tab.close()
  run
}

test "a run of days lasts until a day is missed, and a tree that's won early counts on its day" {
  set_time_limit(300s)
  expect run_after(11, ["birch-5010"]) == "1 day in a row"
  expect run_after(12, ["birch-5011"]) == "2 days in a row"
  expect run_after(13, []) == "2 days in a row"
  expect run_after(14, []) == "No days in a row yet"
  expect run_after(14, ["beech-5012", "pine-5014"], hour: 23) == "No days in a row yet"
  expect run_after(15, []) == "1 day in a row"
}
