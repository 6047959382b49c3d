import test_tabs { css }
import ../helpers { add_holiday, agree, day, day_of, open_agreement, open_family, ribbon, wedding }
import ../rules/days
import ../rules/fixtures { family, in_2027, march, march_holiday, moves_of, weekend_family }
import ../rules/plan { Proposal }

with test_tabs

test "a day says where each child sleeps, why, and who collects" {
  set_time_limit(2m)
  var agreed = family()
  agreed.children[1].goes_to_school = false
  agreed.holidays.push(march_holiday("Fair", 10, 1, :always(:a)))
  tab = open_family(agreed)
  tab.click(day(8))
  expect tab.texts(css(".child-day")) == [
    "Mia sleeps at Sam's Regular pattern Alex drops off at school, Sam collects",
    "Leo sleeps at Sam's Regular pattern No school. Alex hands over to Sam in person",
  ]
  tab.press("escape")
  tab.click(day(9))
  expect tab.texts(css(".child-day"))[0]
    == "Mia sleeps at Sam's Regular pattern Sam collects from school"
  tab.click(day(10))
  expect tab.texts(css(".child-day"))[0]
    == "Mia sleeps at Alex's Fair No school. Sam hands over to Alex in person"
}

test "a swap can be proposed with the keys alone" {
  set_time_limit(2m)
  tab = open_family()
  tab.press_in(day(1), "down")
  tab.press("right")
  tab.press("enter")
  tab.type(css("#swap-nights"), "3")
  tab.press("enter")
  expect ribbon(tab, 8, 12) == "bBBBb" and tab.is_focused(day(9))
}

test "a count that's blank or too large proposes nothing" {
  set_time_limit(2m)
  tab = open_family()
  tab.click(day(2))
  tab.type(css("#swap-nights"), each("", "0", "500"))
  tab.click("Propose")
  expect ribbon(tab, 1, 3) == "aaa"
}

test "one night of a proposal can be taken back" {
  set_time_limit(2m)
  tab = open_family(proposals: [wedding()])
  tab.click(day(21))
  expect tab.count(css(".child-day"), showing: "Proposed: at Sam's instead") == 2
  tab.click("Take back")
  expect ribbon(tab, 18, 22) == "aAAab"
}

test "nights in both homes can be taken back with the keys" {
  set_time_limit(2m)
  tab = open_family(proposals: [wedding()])
  tab.press_in(day(20), "enter")
  tab.type("Nights to take back for Mia and Leo, from this one", "12")
  tab.click("Take back")
  expect ribbon(tab, 18, 30) == "aAaabbbbbbbaa"
}

test "a drag within one night proposes it, and doesn't open its card" {
  set_time_limit(2m)
  tab = open_family()
  tab.point_at(day(2), 3.0, 10.0)
  tab.pointer_down()
  tab.point_at(day(2), 20.0, 10.0)
  tab.pointer_up()
  expect ribbon(tab, 1, 3) == "aAa" and tab.count(css(".day-card")) == 0
}

test "a night that has been swapped says so" {
  set_time_limit(2m)
  tab = open_family(proposals: [wedding()])
  agree(tab)
  tab.click(day(20))
  expect tab.texts(css(".child-day"))[0] == "Mia sleeps at Sam's Agreed swap No school"
}

test "the month and the day mark a pattern's first night, even under a holiday" {
  set_time_limit(2m)
  var agreed = family()
  agreed.holidays.push(march_holiday("Fair", 10, 1, :always(:a)))
  for edit child in agreed.children { child.later[march(22)] = child.pattern }

  agreed.children[1].later[march(10)] = agreed.children[1].pattern.a_week_later()
  tab = open_family(agreed)
  tab.click("Month")
  expect tab.texts(css(".day:has(.new-pattern) :is(.date, .new-pattern)"))
    == ["10", "New pattern for Leo", "22", "New pattern"]
  expect tab.name_of(day(10))
    == "Wed 10 Mar 2027, Fair, New pattern for Leo, Mia with Alex, Leo with Alex"
  tab.click(day(10))
  expect tab.texts(css(".child-day")) == [
    "Mia sleeps at Alex's Fair No school. Sam hands over to Alex in person",
    "Leo sleeps at Alex's Fair First night of a new pattern No school. Sam hands over to Alex in person",
  ]
}

test "a night in a break that keeps the pattern names the break, before and after it's swapped" {
  set_time_limit(2m)
  tab = open_agreement(weekend_family())
  add_holiday(tab, "Summer break")
  for target in ["Save", "Year", day_of(in_2027(7, 6))] { tab.click(target) }

  expect tab.texts(css(".child-day")) == ["Mia", "Leo"].map(
    name => "{name} sleeps at Alex's Regular pattern, during Summer break No school"
  )
  tab.click("Propose")
  agree(tab)
  tab.click(day_of(in_2027(7, 6)))
  expect tab.texts(css(".child-day")) == ["Mia", "Leo"].map(
    name => "{name} sleeps at Sam's Agreed swap, during Summer break No school. Alex hands over to Sam in person"
  )
}

test "a day's form stops at the calendar's last night" {
  set_time_limit(2m)
  last = days.all_years.last

  // Opening a proposal goes to its year, which saves 72 presses of "Next year".
  far = Proposal { id: 8, title: "Far", moves: moves_of([1], last, last, :b) }
  tab = open_family(weekend_family(), [far, wedding()])
  for target in ["Open Far", "Discard proposal", day_of(last - 1)] { tab.click(target) }

  tab.type(css("#swap-nights"), "5")
  tab.click("Propose")
  expect tab.texts(css(".nights li"))
    == ["Wed 30 Dec to Thu 31 Dec 2099 (2 nights): Mia and Leo with Sam"]
}
