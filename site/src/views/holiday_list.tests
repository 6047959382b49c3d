import test_tabs { BrowserTab, css, open_tab }
import ../helpers { add_holiday, open_agreement, overnights, save_in_another_tab, stored_plan }
import ../rules/fixtures { family, homes_from, in_2027, march_holiday, plan_of }

with test_tabs

test "a holiday is given to one parent this year, and goes to the other the next" {
  set_time_limit(2m)
  tab = open_agreement()
  add_holiday(tab, "Thanksgiving")
  tab.type("In 2027, with", "Sam")
  expect tab.texts(css(".preview .holiday-lines")) == [
    "Wed 24 – Sun 28 Nov with Sam",
    "Wed 22 – Sun 26 Nov with Alex",
    "Wed 21 – Sun 25 Nov with Sam",
  ]
  tab.click("Save")
  expect overnights(tab) == "177 188 177 188"
  tab.click("Remove Thanksgiving")
  expect overnights(tab) == "182 183 182 183"
}

fn start_summer_in_turns() -> BrowserTab {
  tab = open_agreement(fixtures.weekend_family())
  add_holiday(tab, "Summer break")
  tab.type("Shared how", "In turns, alternating who begins")
  tab.type("First turn in 2027, with", "Sam")
  tab
}

test "a summer is shared in turns, which a higher holiday doesn't shift" {
  set_time_limit(2m)
  tab = start_summer_in_turns()
  tab.click("Save")
  expect tab.texts(css(".holiday-row .holiday-lines div")) == [
    "Fri 25 Jun – Thu 1 Jul with Sam",
    "Fri 2 – Thu 8 Jul with Alex",
    "Fri 9 – Thu 15 Jul with Sam",
    "Fri 16 – Thu 22 Jul with Alex",
    "Fri 23 – Thu 29 Jul with Sam",
    "Fri 30 Jul – Thu 5 Aug with Alex",
    "Fri 6 – Thu 12 Aug with Sam",
    "Fri 13 – Thu 19 Aug with Alex",
    "Fri 20 – Sun 22 Aug with Sam",
  ]
  expect homes_from(stored_plan(tab).agreement, 0, in_2027(8, 22), 13) == "baaaaaaaaaaab"
  expect overnights(tab) == "292 73 292 73"

  add_holiday(tab)
  for (field, entry) in [
    ("Name", "Fourth"), ("In month", "July"), ("Day", "4"), ("In 2027, with", "Sam"),
  ] {
    tab.type(field, entry)
  }

  tab.click("Save")
  expect overnights(tab) == "291 74 291 74"
  expect homes_from(stored_plan(tab).agreement, 0, in_2027(7, 1), 16) == "baabaaaabbbbbbba"
  tab.click("Remove Fourth")
  tab.click("Next year")
  expect tab.texts(css(".holiday-row .holiday-lines div"))[0] == "Fri 30 Jun – Thu 6 Jul with Alex"
  expect overnights(tab) == "294 72 294 72"
}

test "turns of 0 or 29 nights are refused, and the same parent can begin every year" {
  set_time_limit(2m)
  tab = start_summer_in_turns()
  for nights in ["0", "29", ""] {
    tab.type("Nights in each turn", nights)
    tab.click("Save")
    expect stored_plan(tab).agreement.holidays.is_empty()
  }

  expect tab.texts(css("dialog .alert")) == ["A turn can have from 1 to 28 nights."]
  tab.type("Nights in each turn", "28")
  tab.type("Shared how", "In turns, same parent begins")
  expect tab.texts(css(".preview .holiday-lines div:first-child")) == [
    "Fri 25 Jun – Thu 22 Jul with Sam",
    "Fri 30 Jun – Thu 27 Jul with Sam",
    "Fri 29 Jun – Thu 26 Jul with Sam",
  ]
  tab.click("Save")
  expect stored_plan(tab).agreement.holidays.map(it => it.sharing) == [:fixed_turns(28, :b)]
}

test "a half-filled form says what's missing, and keeps the rest" {
  set_time_limit(2m)
  tab = open_agreement()
  add_holiday(tab)
  tab.type("Goes by", "Only the dates that I enter")
  tab.click("Enter exact dates for one year")
  tab.type("First night", "2027-03-08")
  tab.type("Applies to", "Leo")
  tab.click("Save")
  expect tab.is_visible("Give the holiday a name.")
  tab.type("Name", "Camp")
  expect tab.is_visible("Enter both the first night and the last.")
  tab.type("Last night", "2027-03-10")
  tab.click("Save")
  expect overnights(tab) == "182 183 185 180"
  tab.click("Next year")
  expect tab.texts(css(".holiday-row")) == ["Camp Leo only No dates in 2028"]
}

fn enter_dates(tab: BrowserTab, row: Int, first: Str, last: Str) {
  tab.type(css(":nth-child({row} of .exact) label:first-of-type input"), first)
  tab.type(css(":nth-child({row} of .exact) label:last-of-type input"), last)
}

test "the form warns when two New Years would begin with the same parent, and can still be saved" {
  set_time_limit(2m)
  tab = open_agreement()
  add_holiday(tab)
  tab.type("Name", "New Year")
  tab.type("Goes by", "Only the dates that I enter")
  tab.type("In 2027, with", "Sam")
  for _ in 0..2 { tab.click("Enter exact dates for one year") }

  enter_dates(tab, 1, "2026-12-30", "2027-01-02")
  enter_dates(tab, 2, "2028-01-01", "2028-01-03")
  expect tab.texts(css("dialog .alert")) == [
    "Wed 30 Dec 2026 to Sat 2 Jan 2027 and Sat 1 Jan to Mon 3 Jan 2028 would both begin with Alex. Turns go by the year of the first night. You could use “A fixed date” with exact dates instead.",
  ]
  tab.click("Save")
  tab.click("Previous year")
  expect tab.texts(css(".holiday-row")) == ["New Year Wed 30 Dec – Sat 2 Jan with Alex"]
  for _ in 0..2 { tab.click("Next year") }

  expect tab.texts(css(".holiday-row")) == ["New Year Sat 1 – Mon 3 Jan with Alex"]
  tab.click("Edit New Year")
  enter_dates(tab, 2, "2027-12-31", "2028-01-03")
  expect not tab.is_visible(css("dialog .alert"))
  tab.click("Save")
  tab.click("Previous year")
  expect tab.texts(css(".holiday-row")) == ["New Year Fri 31 Dec – Mon 3 Jan with Sam"]
}

test "the higher of two holidays wins, and a canceled edit changes nothing" {
  set_time_limit(2m)
  var agreed = family()
  agreed.holidays = [
    march_holiday("Break", 1, 7, :always(:b)),
    march_holiday("Birthday", 3, 1, :always(:a)),
  ]
  tab = open_agreement(agreed)
  tab.click("Edit Break")
  tab.type("Nights", "2")
  tab.click("Cancel")
  expect overnights(tab) == "175 190 175 190"
  tab.press_in("Move Birthday", "space")
  tab.press("up")
  tab.press("space")
  expect overnights(tab) == "176 189 176 189"
  tab.click("Edit Break")
  tab.type("Starts", "5 days after")
  tab.click("Save")
  expect overnights(tab) == "180 185 180 185"
}

test "a form that was left open doesn't undo another tab's change to that holiday" {
  set_time_limit(2m)
  var agreed = family()
  agreed.holidays.push(march_holiday("Ski week", 3, 3, :always(:b)))
  tab = open_agreement(agreed)
  tab.click("Edit Ski week")
  other = open_tab("/")
  other.click("Agreement")
  other.click("Edit Ski week")
  other.type("Nights", "5")
  other.click("Save")
  tab.type("Name", "Skiing")
  tab.click("Save")
  expect overnights(other) == "177 188 177 188"
  expect tab.has_text(css("dialog .alert"), "changed in another tab")
}

test "a form is saved just when its holiday and its child have outlasted another tab's change" {
  set_time_limit(2m)
  var agreed = family()
  agreed.holidays.push(march_holiday("Ski week", 3, 3, :always(:b)))
  tab = open_agreement(agreed)
  tab.click("Edit Ski week")
  tab.type("Applies to", "Leo")

  change = each("edited", "removed", "child removed", "unrelated")
  match change {
    "edited" => agreed.holidays[0].sharing = :always(:a)
    "removed" => agreed.holidays.clear()
    "child removed" => _ = agreed.children.pop()
    else => agreed.parents.a = "Jo"
  }

  theirs = save_in_another_tab(tab, plan_of(agreed), is_heard: each(true, false))
  tab.click("Save")
  is_refused = change != "unrelated"
  expect (tab.stored(:local, "plan") == theirs) == is_refused
  expect tab.is_visible(css("dialog .alert")) == is_refused
}

fn listed(tab: BrowserTab) -> List<Text> { tab.texts(css(".holiday-row .holiday-lines div")) }

// The label of the field that chooses a parent.
fn question(tab: BrowserTab) -> Text { tab.name_of(css(`dialog select:has([value="a"])`)) }

fn start_counting_back_from_january() -> BrowserTab {
  tab = open_agreement(fixtures.weekend_family())
  add_holiday(tab)
  tab.type("Goes by", "A weekday of a month")
  tab.type("Starts", "14 days before")
  tab
}

test "a winter break that's counted back from January says which Christmas is whose" {
  set_time_limit(2m)
  tab = start_counting_back_from_january()
  tab.type("Name", "Winter break")
  tab.type("Nights", "14")
  winters: List<Text> = [
    "Mon 21 Dec 2026 to Sun 3 Jan 2027 with Alex",
    "Mon 20 Dec 2027 to Sun 2 Jan 2028 with Sam",
    "Mon 18 Dec to Sun 31 Dec 2028 with Alex",
  ]
  expect tab.texts(css(".preview .holiday-lines")) == winters
  expect question(tab) == "Turn that begins on Mon 21 Dec 2026, with"
  tab.click("Save")
  expect listed(tab) == winters[..2]
  expect homes_from(stored_plan(tab).agreement, 0, in_2027(12, 25), 1) == "b"
}

test "the form names the occurrence that it asks about, however it's shared, and while it's half filled" {
  set_time_limit(2m)
  tab = start_counting_back_from_january()
  tab.type("Nights", "")
  tab.click("Enter exact dates for one year")
  for (share, label) in [
    ("Split in half, alternating", "First half from Mon 21 Dec 2026, with"),
    ("In turns, alternating who begins", "First turn from Mon 21 Dec 2026, with"),
    ("In turns, same parent begins", "First turn, with"),
    ("Alternates by year", "Turn that begins on Mon 21 Dec 2026, with"),
  ] {
    tab.type("Shared how", share)
    expect question(tab) == label
  }

  tab.type("First night", "2026-12-23")
  expect question(tab) == "Turn that begins on Wed 23 Dec 2026, with"
  tab.type("First night", "2027-01-01")
  expect question(tab) == "In 2027, with"
}

test "exact dates in December that stand for the next year are listed in the year they begin too" {
  set_time_limit(2m)
  tab = open_agreement()
  add_holiday(tab)
  tab.type("Name", "Winter")
  tab.click("Enter exact dates for one year")
  enter_dates(tab, 1, "2027-12-20", "2028-01-02")
  expect question(tab) == "In 2027, with"
  tab.click("Save")
  expect listed(tab) == ["Fri 1 Jan with Alex", "Mon 20 Dec 2027 to Sun 2 Jan 2028 with Sam"]
}

test "the ready-made winter break begins in its own year, and names none" {
  set_time_limit(2m)
  tab = open_agreement()
  add_holiday(tab, "Winter break")
  expect question(tab) == "First half in 2027, with"
  expect tab.texts(css(".preview .holiday-lines div")) == [
    "Mon 20 – Sun 26 Dec with Sam",
    "Mon 27 Dec – Sun 2 Jan with Alex",
    "Wed 20 – Tue 26 Dec with Alex",
    "Wed 27 Dec – Tue 2 Jan with Sam",
    "Thu 20 – Wed 26 Dec with Sam",
    "Thu 27 Dec – Wed 2 Jan with Alex",
  ]
  tab.click("Save")
  expect listed(tab) == ["Mon 20 – Sun 26 Dec with Sam", "Mon 27 Dec – Sun 2 Jan with Alex"]
}

test "a half that begins after New Year has its year" {
  set_time_limit(2m)
  tab = open_agreement(fixtures.weekend_family())
  add_holiday(tab, "Winter break")
  for (field, entry) in [("Day", "28"), ("Nights", "10"), ("First half in 2027, with", "Alex")] {
    tab.type(field, entry)
  }

  tab.click("Save")
  expect listed(tab) == ["Tue 28 Dec – Sat 1 Jan with Alex", "Sun 2 Jan to Thu 6 Jan 2028 with Sam"]
}

test "where two years' dates overlap, the form gives each night to the parent who has it" {
  set_time_limit(2m)
  tab = open_agreement()
  add_holiday(tab)
  tab.type("Name", "Winter")
  tab.type("Goes by", "Only the dates that I enter")
  for _ in 0..2 { tab.click("Enter exact dates for one year") }

  enter_dates(tab, 1, "2027-12-20", "2028-01-05")
  enter_dates(tab, 2, "2028-01-03", "2028-01-07")
  expect tab.texts(css(".preview .holiday-lines div")) == [
    "Mon 20 Dec – Sun 2 Jan with Alex",
    "Mon 3 Jan to Wed 5 Jan 2028 with Sam",
    "Mon 3 – Fri 7 Jan with Sam",
  ]
  tab.click("Save")
  expect homes_from(stored_plan(tab).agreement, 0, in_2027(12, 31), 8) == "aaabbbbb"
}
