import test_tabs { BrowserTab, css, open_tab }
import ../helpers {
  enter_pattern, open_agreement, overnights, save_in_another_tab, stored_plan, wedding,
}
import ../rules/fixtures {
  family, homes_from, in_2027, march, stepped_up, weekend_family, year_count,
}
import ../rules/plan { Plan }

with test_tabs

const weeks = "Alternate weeks, from Monday"

fn covered(tab: BrowserTab, child: Str) -> List<Text> {
  tab.texts(css("article[aria-label={child}] .covered"))
}

test "a step-up is saved for both children, leaves the past and the proposals, and is one step to undo" {
  set_time_limit(2m)
  tab = open_agreement(weekend_family(), [wedding()])
  before = stored_plan(tab)
  expect covered(tab, "Mia") == ["All dates"]
  enter_pattern(tab, "2027-09-06", weeks)
  tab.click("Cancel")
  expect stored_plan(tab) == before and tab.is_disabled("Undo")

  enter_pattern(tab, "2027-09-06", weeks)
  tab.click("Save")
  expect stored_plan(tab) == Plan { ..before, agreement: stepped_up() }
  expect overnights(tab) == "273 92 273 92"
  expect covered(tab, "Leo") == ["Until Sun 5 Sep 2027", "From Mon 6 Sep 2027"]
  tab.click("Undo")
  expect stored_plan(tab) == before
  tab.click("Redo")
  tab.reload()
  expect overnights(tab) == "273 92 273 92"
  tab.click("Previous year")
  expect overnights(tab) == "313 52 313 52"
}

test "one child's pattern begins midweek, and keeps its weeks when its first night is moved" {
  set_time_limit(2m)
  tab = open_agreement(weekend_family())
  enter_pattern(tab, "2027-09-08", weeks, child: "Mia")
  tab.click(css("dialog button", text: "Switch parents"))
  tab.click("Save")
  expect overnights(tab) == "270 95 313 52" and tab.texts(css(".apart-count b")) == ["75 nights"]
  expect tab.texts(css(".later small")) == [
    "{weeks}. Every 2 weeks, as from Wed 8 Sep 2027: with Alex 13–19 Sep; with Sam 8–12 Sep and 20–21 Sep",
  ]

  tab.click("Edit Mia's pattern from Wed 8 Sep 2027")
  tab.type("First night", "2027-09-15")
  tab.click("Save")
  expect overnights(tab) == "275 90 313 52"
  expect homes_from(stored_plan(tab).agreement, 0, in_2027(9, 19), 9) == "abbbbbbba"
  expect covered(tab, "Mia") == ["Until Tue 14 Sep 2027", "From Wed 15 Sep 2027"]
}

test "patterns are listed by date, a second from one night is refused, and one child's is removed" {
  set_time_limit(2m)
  tab = open_agreement(stepped_up())
  enter_pattern(tab, "2027-06-07", "Every weekend")
  tab.click("Save")
  expect covered(tab, "Mia")
    == ["Until Sun 6 Jun 2027", "Mon 7 Jun to Sun 5 Sep 2027", "From Mon 6 Sep 2027"]
  expect overnights(tab) == "261 104 261 104"

  enter_pattern(tab, "2027-06-07", "2-2-3")
  tab.click("Save")
  expect tab.texts(css("dialog .alert")) == [
    "Mia and Leo already have a pattern that begins on that night. Choose another night, or edit that pattern.",
  ]
  tab.click("Cancel")
  expect stored_plan(tab).agreement == fixtures.with_summer_weekends()

  tab.click("Remove Mia's pattern from Mon 6 Sep 2027")
  expect overnights(tab) == "284 81 261 104"
  tab.click("Next year")
  expect overnights(tab) == "261 105 184 182"
}

test "a later pattern's nights and length are edited in its form, and saved only at the end" {
  set_time_limit(2m)
  tab = open_agreement(fixtures.with_summer_weekends())
  tab.click("Edit Leo's pattern from Mon 7 Jun 2027")
  tab.type("Weeks in Later pattern", "2 weeks")
  tab.click("Later pattern, Wed 16 Jun, with Alex")
  tab.click(css("dialog button", text: "Start a week later"))
  expect overnights(tab) == "261 104 261 104"
  tab.click("Save")

  // Sam gains every other Wednesday from 9 June to 1 September.
  expect overnights(tab) == "261 104 254 111"
}

test "a first night that's blank or outside the calendar is refused" {
  set_time_limit(2m)
  tab = open_agreement(weekend_family())
  enter_pattern(tab, "", weeks)
  for date in ["", "1999-12-31", "2100-01-01"] {
    tab.type("First night", date)
    tab.click("Save")
    expect tab.texts(css("dialog .alert")) == ["Enter a first night from 2000 to 2099."]
  }

  tab.type("First night", "2000-01-01")
  tab.click("Save")
  expect covered(tab, "Mia") == ["No dates", "From Sat 1 Jan 2000"]
}

test "while its date is blank, a pattern that's being edited is drawn where it begins now" {
  set_time_limit(2m)
  var agreed = stepped_up()
  agreed.children[0].later[in_2027(9, 6)].start -= 28
  tab = open_agreement(agreed)
  tab.click("Edit Mia's pattern from Mon 6 Sep 2027")
  tab.type("First night", "")
  expect tab.texts(css("dialog .week")) == ["6 Sep", "13 Sep"]
}

test "a new child gets all the first one's patterns, and editing the original leaves the later" {
  set_time_limit(2m)
  tab = open_agreement(stepped_up())
  tab.type("Another child's name", "Kit")
  tab.click("Add child")
  expect [2026, 2027].map(year => year_count(stored_plan(tab).agreement, 2, year))
    == [(313, 52), (273, 92)]
  tab.type("Kit's pattern", "Every weekend")
  agreed = stored_plan(tab).agreement
  expect [2026, 2028].map(year => year_count(agreed, 2, year)) == [(261, 104), (184, 182)]
  expect homes_from(agreed, 2, in_2027(9, 6), 117) == homes_from(agreed, 0, in_2027(9, 6), 117)
}

test "“Same as Mia” is offered if only the later patterns differ, and copies all of hers" {
  set_time_limit(2m)
  var agreed = stepped_up()
  agreed.children[1].later = fixtures.with_summer_weekends().children[1].later
  agreed.children[1].later.swap_remove(in_2027(9, 6))
  tab = open_agreement(agreed)
  tab.click("Same as Mia")
  expect stored_plan(tab).agreement == stepped_up() and not tab.is_visible("Same as Mia")
}

test "an original that has ended is drawn on its last whole round" {
  set_time_limit(2m)
  var agreed = family()
  agreed.children[0].later[march(-6)] = agreed.children[0].pattern
  tab = open_agreement(agreed)
  expect tab.texts(css(".week")) == ["1 Feb", "8 Feb", "1 Mar", "8 Mar"]
}

test "a form is saved just when another tab has left its child's patterns alone" {
  set_time_limit(2m)
  tab = open_agreement(stepped_up())
  enter_pattern(tab, "2027-06-07", "Every weekend", child: "Leo")
  var theirs = stored_plan(tab)
  changed = each(0, 1)
  theirs.agreement.children[changed].later.clear()
  save_in_another_tab(tab, theirs, is_heard: each(true, false))
  tab.click("Save")
  expect (stored_plan(tab) == theirs) == (changed == 1)
  expect tab.count(css("dialog .alert"), showing: "changed in another tab") == changed
  if changed == 0 { expect overnights(tab) == "313 52 261 104" }
}

test "of two tabs that edit one pattern at the same time, the second saves nothing" {
  set_time_limit(2m)
  (tab, other) = (open_agreement(stepped_up()), open_tab("/"))
  other.click("Agreement")
  for (editor, date) in [(tab, "2027-09-20"), (other, "2027-10-04")] {
    editor.click("Edit Mia's pattern from Mon 6 Sep 2027")
    editor.type("First night", date)
  }

  other.click("Save")
  tab.click("Save")
  expect tab.has_text(css("dialog .alert"), "changed in another tab")
  expect covered(other, "Mia") == ["Until Sun 3 Oct 2027", "From Mon 4 Oct 2027"]
}
