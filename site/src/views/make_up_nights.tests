import test_tabs { BrowserTab, css }
import ../helpers { agree, change_unheard, day, open_family, overnights, ribbon, wedding }
import ../rules/days
import ../rules/fixtures { family, in_2027, march, march_holiday, moves_of }
import ../rules/pattern { Home, Preset }
import ../rules/plan { Proposal }

with test_tabs

test "make-up nights join the proposal, and restore the count once it's agreed" {
  set_time_limit(2m)
  tab = open_family(proposals: [wedding()])
  expect tab.texts(css(".make-up .block"))[0] == "Fri 12 – Sun 14 Mar with Alex"
  expect tab.texts(css(".make-up small"))[0] == "No extra handovers, longest new stay 10 nights"
  tab.click("Add make-up nights: Same days of the week")
  expect ribbon(tab, 11, 22) == "bBBBaaaaAAAb" and tab.has_text(css(".make-up"), "None needed")
  agree(tab)
  expect ribbon(tab, 11, 22) == "baaaaaaabbbb" and overnights(tab) == "182 183 182 183"
}

// Sam has the Wednesday and the Thursday of that week already.
fn propose_week_away() -> BrowserTab {
  var agreed = family()
  for edit child in agreed.children { child.pattern.cycle = Preset.two_two_three.cycle() }
  tab = open_family(agreed)
  tab.drag(day(15), day(21))
  expect ribbon(tab, 15, 21) == "AAbbAAA"
  tab
}

test "a week away isn't made up with nights from the middle of it" {
  set_time_limit(2m)
  tab = propose_week_away()
  tab.click(css(".make-up li:{each("first", "last")}-child button"))
  agree(tab)
  expect ribbon(tab, 15, 21) == "bbbbbbb"
}

test "nor is it broken up once it's been agreed, for another swap or after it's reopened" {
  set_time_limit(2m)
  tab = propose_week_away()
  agree(tab)
  if each(true, false) {
    tab.drag(day(10), day(11))
  } else {
    tab.click(css(".agreed button"))
    tab.click("Yes, reopen it")
  }

  tab.click(css(".make-up li:{each("first", "last")}-child button"))
  agree(tab)
  expect ribbon(tab, 15, 21) == "bbbbbbb"
}

test "a holiday weekend isn't offered" {
  set_time_limit(2m)
  var agreed = family()
  agreed.holidays.push(march_holiday("Sam's birthday", 13, 1, :always(:b)))
  tab = open_family(agreed, [wedding()])
  expect tab.texts(css(".make-up .block"))[0] == "Fri 26 – Sun 28 Mar with Alex"
}

test "a suggestion is drawn on the calendar while the pointer is on it" {
  set_time_limit(2m)
  tab = open_family(proposals: [wedding()])
  tab.hover("Add make-up nights: Same days of the week")
  expect ribbon(tab, 11, 15) == "bBBBa"
  tab.hover("Today")
  expect ribbon(tab, 11, 15) == "bbbba"
}

test "a suggestion says how many handovers the whole proposal would add" {
  set_time_limit(2m)
  tab = open_family(proposals: [Proposal { id: 9, moves: moves_of([2], march(3), march(3), :b) }])
  expect tab.texts(css(".make-up .block"))[0] == "Wed 10 Mar, Leo with Alex"
  expect tab.texts(css(".make-up small"))[0]
    == "4 handovers more, longest new stay 1 night, siblings apart 2 nights"
}

test "a suggestion isn't added once another tab has made it a holiday" {
  set_time_limit(2m)
  tab = open_family(proposals: [wedding()])
  var agreed = family()
  agreed.holidays.push(march_holiday("Sam's birthday", 13, 1, :always(:b)))
  change_unheard(tab, agreed, [wedding()])
  tab.click("Add make-up nights: Same days of the week")
  expect ribbon(tab, 11, 22) == "bbbbaaaaAAAb"
  expect tab.texts(css(".make-up .block"))[0] == "Fri 26 – Sun 28 Mar with Alex"
  expect tab.is_visible("The calendar changed in another tab. Please choose again.")
}

test "the page names the years over which the count is restored" {
  set_time_limit(2m)
  tab = open_family(proposals: [wedding()])
  expect tab.texts(css(".make-up p"))
    == ["Any one of these restores the count for 2027, and takes nobody's holiday."]
  eve = days.day_of(2027, 12, 31)
  later = open_family(proposals: [Proposal { id: 9, moves: moves_of([1], eve, eve + 1, :a) }])
  expect later.texts(css(".make-up p")) == [
    "Any one of these restores the count for 2027 to 2028 together, and takes nobody's holiday.",
  ]
}

test "the page says when nights are owed and can't be given back" {
  set_time_limit(2m)
  var agreed = family()
  agreed.children[0].pattern.cycle = List.filled(7, Home.a)
  tab = open_family(agreed, [wedding()])
  expect tab.texts(css(".make-up p")) == [
    "There aren't enough ordinary nights by the end of 2028 to give back, and holidays are never used.",
  ]
}

test "a summer with an alternate-weekends parent is made up, but not with September too" {
  set_time_limit(2m)
  var agreed = family()
  _ = agreed.children.pop()
  agreed.children[0].pattern.cycle = Preset.alternate_weekends.cycle()
  (month, message) = each(
    (9, "There aren't enough ordinary nights by the end of 2028"),
    (8, "restores the count for 2027 to 2028 together"),
  )
  moves = moves_of([1], days.day_of(2027, 6, 1), days.day_of(2027, month, 31), :b)
  tab = open_family(agreed, [Proposal { id: 9, moves }])
  expect tab.has_text(css(".make-up p"), message)
}

fn summer_with_sam() -> Proposal {
  Proposal { id: 9, moves: moves_of([1, 2], in_2027(7, 1), in_2027(8, 31), :b) }
}

test "make-up nights that run into the next year have their years, and so do their handovers" {
  set_time_limit(2m)
  tab = open_family(fixtures.weekend_family(), [summer_with_sam()])
  expect tab.texts(css(".topic.overnights li"))
    == ["Mia and Leo in 2027: 259 with Alex (now 313), 106 with Sam (now 52)"]
  blocks = tab.texts(css(".make-up .block"))
  expect blocks.has("Fri 3 Sep to Sat 4 Sep 2027 with Alex")
  expect blocks.has("Fri 7 Jan to Sat 8 Jan 2028 with Alex")
  expect blocks.all(it => it.contains(" 2027 ") or it.contains(" 2028 "))

  tab.click(css(".make-up li:first-child button"))
  handovers = tab.texts(css(".removed_handovers b"))
  expect handovers.has("Fri 3 Sep 2027:") and handovers.has("Fri 7 Jan 2028:")
}

test "after a step-up, any suggestion makes up a summer within its year" {
  set_time_limit(5m)
  tab = open_family(fixtures.stepped_up(), [summer_with_sam()])
  tab.click("Month")
  for _ in 0..4 { tab.click("Next month") }

  expect tab.texts(css(".destination")) == List<Text>.filled(2 * 27, "to Sam")
  expect tab.texts(css(".topic.overnights li"))
    == ["Mia and Leo in 2027: 219 with Alex (now 273), 146 with Sam (now 92)"]
  expect tab.has_text(css(".make-up p"), "restores the count for 2027, and")
  expect tab.texts(css(".make-up .block")).all(it => not it.contains("202"))

  for option in 1..=tab.count(css(".make-up li")) {
    tab.click(css(".make-up li:nth-child({option}) button"))
    agree(tab)
    expect overnights(tab) == "273 92 273 92" and tab.count(css(".destination")) == 0
    for _ in 0..2 { tab.click("Undo") }
  }
}
