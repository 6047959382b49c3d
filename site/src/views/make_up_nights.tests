import test_tabs { BrowserTab, css, wait }
import ../helpers {
  agree, day, day_of, open_family, overnights, ribbon, ribbon_of, save_in_another_tab, stored_plan,
  wedding,
}
import ../rules/agreement { Agreement }
import ../rules/days
import ../rules/fixtures {
  family, in_2027, march, march_holiday, moves_of, plan_of, weekend_family,
}
import ../rules/pattern { Home, Pattern, Preset }
import ../rules/plan { Proposal }

with test_tabs

test "make-up nights join the proposal, and restore the count once it's agreed" {
  set_time_limit(2m)
  tab = open_family(proposals: [wedding()])
  expect tab.texts(css(".make-up .block"))[0] == "Fri 12 – Sun 14 Mar with Alex"
  expect tab.texts(css(".make-up small"))[0] == "No extra handovers, longest new stay 10 nights"
  tab.click("Add make-up nights: Same days of the week")
  expect ribbon(tab, 11, 22) == "bBBBaaaaAAAb" and tab.has_text(css(".make-up"), "None needed")
  agree(tab)
  expect ribbon(tab, 11, 22) == "baaaaaaabbbb" and overnights(tab) == "182 183 182 183"
}

// Sam has the Wednesday and the Thursday of that week already.
fn propose_week_away() -> BrowserTab {
  var agreed = family()
  for edit child in agreed.children { child.pattern.cycle = Preset.two_two_three.cycle() }
  tab = open_family(agreed)
  tab.drag(day(15), day(21))
  expect ribbon(tab, 15, 21) == "AAbbAAA"
  tab
}

test "a week away isn't made up with nights from the middle of it" {
  set_time_limit(2m)
  tab = propose_week_away()
  tab.click(css(".make-up li:{each("first", "last")}-child .add"))
  agree(tab)
  expect ribbon(tab, 15, 21) == "bbbbbbb"
}

test "nor is it broken up once it's been agreed, for another swap or after it's reopened" {
  set_time_limit(2m)
  tab = propose_week_away()
  agree(tab)
  if each(true, false) {
    tab.drag(day(10), day(11))
  } else {
    tab.click(css(".agreed button"))
    tab.click("Yes, reopen it")
  }

  tab.click(css(".make-up li:{each("first", "last")}-child .add"))
  agree(tab)
  expect ribbon(tab, 15, 21) == "bbbbbbb"
}

test "a holiday weekend isn't offered" {
  set_time_limit(2m)
  var agreed = family()
  agreed.holidays.push(march_holiday("Sam's birthday", 13, 1, :always(:b)))
  tab = open_family(agreed, [wedding()])
  expect tab.texts(css(".make-up .block"))[0] == "Fri 26 – Sun 28 Mar with Alex"
}

test "a suggestion is drawn on the calendar while the pointer is on it" {
  set_time_limit(2m)
  tab = open_family(proposals: [wedding()])
  tab.hover("Add make-up nights: Same days of the week")
  expect ribbon(tab, 11, 15) == "bBBBa"
  tab.hover("Today")
  expect ribbon(tab, 11, 15) == "bbbba"
}

test "a suggestion says how many handovers the whole proposal would add" {
  set_time_limit(2m)
  tab = open_family(proposals: [Proposal { id: 9, moves: moves_of([2], march(3), march(3), :b) }])
  expect tab.texts(css(".make-up .block"))[0] == "Wed 10 Mar, Leo with Alex"
  expect tab.texts(css(".make-up small"))[0]
    == "4 handovers more, longest new stay 1 night, siblings apart 2 nights"
}

test "a suggestion isn't added once another tab has made it a holiday" {
  set_time_limit(2m)
  tab = open_family(proposals: [wedding()])
  var agreed = family()
  agreed.holidays.push(march_holiday("Sam's birthday", 13, 1, :always(:b)))
  save_in_another_tab(tab, plan_of(agreed, [wedding()]), is_heard: false)
  tab.click("Add make-up nights: Same days of the week")
  expect ribbon(tab, 11, 22) == "bbbbaaaaAAAb"
  expect tab.texts(css(".make-up .block"))[0] == "Fri 26 – Sun 28 Mar with Alex"
  expect tab.is_visible("The calendar changed in another tab. Please choose again.")
}

test "the page names the years over which the count is restored" {
  set_time_limit(2m)
  tab = open_family(proposals: [wedding()])
  expect tab.texts(css(".make-up p"))
    == ["Any one of these restores the count for 2027, and takes nobody's holiday."]
  eve = days.day_of(2027, 12, 31)
  later = open_family(proposals: [Proposal { id: 9, moves: moves_of([1], eve, eve + 1, :a) }])
  expect later.texts(css(".make-up p")) == [
    "Any one of these restores the count for 2027 to 2028 together, and takes nobody's holiday.",
  ]
}

test "the page says when nights are owed and can't be given back" {
  set_time_limit(2m)
  var agreed = family()
  agreed.children[0].pattern.cycle = List.filled(7, Home.a)
  tab = open_family(agreed, [wedding()])
  expect tab.texts(css(".make-up p")) == [
    "There aren't enough ordinary nights by the end of 2028 to give back, and holidays are never used.",
  ]
}

test "a summer with an alternate-weekends parent is made up, but not with September too" {
  set_time_limit(2m)
  var agreed = family()
  _ = agreed.children.pop()
  agreed.children[0].pattern.cycle = Preset.alternate_weekends.cycle()
  (month, message) = each(
    (9, "There aren't enough ordinary nights by the end of 2028"),
    (8, "restores the count for 2027 to 2028 together"),
  )
  moves = moves_of([1], days.day_of(2027, 6, 1), days.day_of(2027, month, 31), :b)
  tab = open_family(agreed, [Proposal { id: 9, moves }])
  expect tab.has_text(css(".make-up p"), message)
}

fn summer_with_sam() -> Proposal {
  Proposal { id: 9, moves: moves_of([1, 2], in_2027(7, 1), in_2027(8, 31), :b) }
}

test "make-up nights that run into the next year have their years, and so do their handovers" {
  set_time_limit(2m)
  tab = open_family(fixtures.weekend_family(), [summer_with_sam()])
  expect tab.texts(css(".topic.overnights li"))
    == ["Mia and Leo in 2027: 259 with Alex (now 313), 106 with Sam (now 52)"]
  blocks = tab.texts(css(".make-up .block"))
  expect blocks.has("Fri 3 Sep to Sat 4 Sep 2027 with Alex")
  expect blocks.has("Fri 7 Jan to Sat 8 Jan 2028 with Alex")
  expect blocks.all(it => it.contains(" 2027 ") or it.contains(" 2028 "))

  tab.click(css(".make-up li:first-child .add"))
  handovers = tab.texts(css(".removed_handovers b"))
  expect handovers.has("Fri 3 Sep 2027:") and handovers.has("Fri 7 Jan 2028:")
}

test "after a step-up, any suggestion makes up a summer within its year" {
  set_time_limit(5m)
  tab = open_family(fixtures.stepped_up(), [summer_with_sam()])
  tab.click("Month")
  for _ in 0..4 { tab.click("Next month") }

  expect tab.texts(css(".destination")) == List<Text>.filled(2 * 27, "to Sam")
  expect tab.texts(css(".topic.overnights li"))
    == ["Mia and Leo in 2027: 219 with Alex (now 273), 146 with Sam (now 92)"]
  expect tab.has_text(css(".make-up p"), "restores the count for 2027, and")
  expect tab.texts(css(".make-up .block")).all(it => not it.contains("202"))

  for option in 1..=tab.count(css(".make-up li")) {
    tab.click(css(".make-up li:nth-child({option}) .add"))
    agree(tab)
    expect overnights(tab) == "273 92 273 92" and tab.count(css(".destination")) == 0
    for _ in 0..2 { tab.click("Undo") }
  }
}

fn april_weekend(children: List<Int> = [1, 2]) -> Proposal {
  Proposal { id: 9, moves: moves_of(children, in_2027(4, 9), in_2027(4, 10), :b) }
}

fn open_april(agreed: Agreement = weekend_family()) -> BrowserTab {
  open_family(agreed, [april_weekend()])
}

const same_days = "Same days of the week"
const few = "Few handovers"

fn button(name: Str, aim: Str) -> Text { "{name} make-up nights: {aim}" }

// A suggestion's heading, its dates and what they come to.
fn shown(tab: BrowserTab, aim: Str) -> List<Text> {
  tab.texts(css(`.make-up li:has([aria-label$="` + aim + `"]) :is(b, .block, small)`))
}

fn headings(tab: BrowserTab) -> List<Text> { tab.texts(css(".make-up b")) }

test "Later and Earlier step one suggestion through Sam's weekends, and change nothing else" {
  set_time_limit(2m)
  tab = open_april()
  (first, other, plan) = (shown(tab, few), shown(tab, same_days), stored_plan(tab))
  expect first[..2] == [few, "Fri 2 – Sat 3 Apr with Alex"]
  expect other[..3] == [same_days, "Sat 3 Apr with Alex", "Fri 16 Apr with Alex"]
  for (name, span, stay) in [
    ("Later", "Fri 16 – Sat 17 Apr", 19),
    ("Later", "Fri 30 Apr – Sat 1 May", 26),
    ("Earlier", "Fri 16 – Sat 17 Apr", 19),
    ("Earlier", "Fri 2 – Sat 3 Apr", 19),
    ("Earlier", "Fri 19 – Sat 20 Mar", 26),
  ] {
    tab.click(button(name, few))
    expect shown(tab, few) == [
      if span == "Fri 2 – Sat 3 Apr" { few } else { "Few handovers (moved)" },
      "{span} with Alex",
      "No extra handovers, longest new stay {stay} nights",
    ]
    expect shown(tab, same_days) == other and stored_plan(tab) == plan and tab.is_disabled("Undo")
  }
}

test "the preview follows each step, and goes with the pointer" {
  set_time_limit(2m)
  tab = open_april()
  tab.hover(button("Later", few))
  expect ribbon_of(tab, in_2027(4, 2), in_2027(4, 17)) == "BBaaaaaAAaaaaabb"
  tab.click(button("Later", few))
  expect ribbon_of(tab, in_2027(4, 2), in_2027(4, 17)) == "bbaaaaaAAaaaaaBB"
  tab.hover("Today")
  expect ribbon_of(tab, in_2027(4, 2), in_2027(4, 17)) == "bbaaaaaAAaaaaabb"
}

test "Add takes the dates that are shown, and one Undo takes out just those" {
  set_time_limit(2m)
  tab = open_april()
  tab.click(button("Later", few))
  tab.click(button("Add", few))
  var expected = moves_of([1, 2], in_2027(4, 16), in_2027(4, 17), :a)
  for key, home in april_weekend().moves { expected[key] = home }

  expect stored_plan(tab).proposals == [Proposal { id: 9, moves: expected }]
  expect tab.texts(css(".added_handovers b")) == ["Fri 9 Apr:", "Sun 11 Apr:"]
  expect tab.texts(css(".removed_handovers b")) == ["Fri 16 Apr:", "Sun 18 Apr:"]
  tab.click("Undo")
  expect stored_plan(tab).proposals == [april_weekend()] and tab.is_disabled("Undo")
  expect headings(tab) == [same_days, few]
}

test "nights that are apart keep their gap, and a reload brings back their first dates" {
  set_time_limit(2m)
  tab = open_april()
  tab.click(button("Later", same_days))
  expect shown(tab, same_days) == [
    "Same days of the week (moved)",
    "Sat 17 Apr with Alex",
    "Fri 30 Apr with Alex",
    "2 handovers more, longest new stay 14 nights",
  ]
  tab.reload()
  expect shown(tab, same_days)[..3] == [same_days, "Sat 3 Apr with Alex", "Fri 16 Apr with Alex"]
}

test "one child's make-up nights stay that child's" {
  set_time_limit(2m)
  tab = open_family(weekend_family(), [april_weekend([1])])
  expect shown(tab, few)[1] == "Fri 2 – Sat 3 Apr, Mia with Alex"
  tab.click(button("Later", few))
  expect shown(tab, few)[1..] == [
    "Fri 16 – Sat 17 Apr, Mia with Alex",
    "2 handovers more, longest new stay 19 nights, siblings apart 4 nights",
  ]
  tab.click(button("Add", few))
  expect stored_plan(tab).proposals[0].moves.keys().sorted()
    == [9, 10, 16, 17].map(it => (1, days.Night(in_2027(4, it))))
}

test "steps follow a later pattern" {
  set_time_limit(2m)
  var agreed = fixtures.stepped_up()
  for edit child in agreed.children {
    child.later[in_2027(9, 6)].cycle = pattern.mirrored(Preset.weeks_from_monday.cycle())
  }

  moves = moves_of([1, 2], in_2027(8, 27), in_2027(8, 28), :b)
  tab = open_family(agreed, [Proposal { id: 9, moves }])
  expect shown(tab, few)[1] == "Fri 3 – Sat 4 Sep with Alex"
  tab.click(button("Later", few))
  expect shown(tab, few)[1] == "Fri 10 – Sat 11 Sep with Alex"
  expect shown(tab, few)[2].starts_with("4 handovers more,")
  tab.click(button("Later", few))
  expect shown(tab, few)[1] == "Fri 24 – Sat 25 Sep with Alex"
}

// From Monday 3 May, Sam has only Wednesdays.
fn with_wednesdays() -> Agreement {
  var agreed = weekend_family()
  wednesdays = Pattern { start: in_2027(5, 3), cycle: [:a, :a, :b, :a, :a, :a, :a] }
  for edit child in agreed.children { child.later[in_2027(5, 3)] = wednesdays }

  agreed
}

test "a button with nowhere to go is disabled" {
  set_time_limit(2m)
  tab = open_april(with_wednesdays())
  tab.click(button("Later", same_days))
  expect shown(tab, same_days)[1..3] == ["Sat 17 Apr with Alex", "Fri 30 Apr with Alex"]
  expect tab.is_disabled(button("Later", same_days)) and not tab.is_disabled(button("Later", few))
  tab.click(button("Earlier", same_days))
  expect shown(tab, same_days)[..3] == [same_days, "Sat 3 Apr with Alex", "Fri 16 Apr with Alex"]
  for _ in 0..2 { tab.click(button("Earlier", same_days)) }
  expect shown(tab, same_days)[1..3] == ["Sat 6 Mar with Alex", "Fri 19 Mar with Alex"]
  expect tab.is_disabled(button("Earlier", same_days))
}

test "a drag starts the suggestions afresh, and Undo doesn't bring their steps back" {
  set_time_limit(2m)
  tab = open_april()
  tab.click(button("Later", few))
  tab.drag(day_of(in_2027(4, 11)), day_of(in_2027(4, 10)))
  expect headings(tab) == [few]
  expect shown(tab, few)[1..3] == ["Sat 3 Apr with Alex", "Fri 16 – Sat 17 Apr with Alex"]
  tab.click("Undo")
  expect headings(tab) == [same_days, few]
}

test "so does opening another proposal, even one with the same nights" {
  set_time_limit(2m)
  tab = open_family(weekend_family(), [
    Proposal { ..april_weekend(), id: 8, title: "Fair" },
    Proposal { ..april_weekend(), title: "Zoo" },
  ])
  tab.click(button("Later", few))
  for name in ["Fair", "Zoo"] {
    tab.click("Open {name}")
    expect headings(tab) == [same_days, few]
  }
}

test "so does a change to the agreement, but not a new title or another screen" {
  set_time_limit(2m)
  tab = open_april()
  tab.click(button("Later", few))
  tab.type("What it's for", "Zoo")
  for screen in ["Agreement", "Month"] { tab.click(screen) }
  expect stored_plan(tab).proposals[0].title == "Zoo"
  expect headings(tab) == [same_days, "Few handovers (moved)"]

  other = test_tabs.open_tab("/")
  other.click("Agreement")
  helpers.enter_pattern(other, "2028-06-05", "Every weekend")
  other.click("Save")
  expect headings(tab) == [same_days, few]
}

test "moved dates aren't added once another tab has made them a holiday" {
  set_time_limit(2m)
  tab = open_april()
  tab.click(button("Earlier", few))
  var agreed = weekend_family()
  agreed.holidays.push(march_holiday("Sam's birthday", 20, 1, :always(:b)))
  save_in_another_tab(tab, plan_of(agreed, [april_weekend()]), is_heard: false)
  tab.click(button("Add", few))
  expect stored_plan(tab).proposals == [april_weekend()] and headings(tab) == [same_days, few]
  expect tab.is_visible("The calendar changed in another tab. Please choose again.")
}

test "steps last past midnight, until a night that's shown is no longer to come" {
  set_time_limit(5m)
  tab = open_april()
  for _ in 0..2 { tab.click(button("Earlier", few)) }
  wait(3 * 24h)
  expect shown(tab, few)[1] == "Fri 5 – Sat 6 Mar with Alex"
  wait(24h)
  expect shown(tab, few)[..2] == [few, "Fri 2 – Sat 3 Apr with Alex"]
}

test "a suggestion that midnight gives other first dates doesn't inherit its steps" {
  set_time_limit(2m)
  tab = open_family(proposals: [
    Proposal { id: 9, moves: moves_of([1, 2], march(9), march(9), :a) },
  ])
  expect shown(tab, same_days)[1] == "Tue 2 Mar with Sam"
  tab.click(button("Later", same_days))
  wait(24h)
  expect shown(tab, same_days)[..2] == [same_days, "Tue 16 Mar with Sam"]
}

test "two suggestions can come to the same dates, and both stay" {
  set_time_limit(2m)
  moves = moves_of([1, 2], march(16), march(18), :b)
  tab = open_family(weekend_family(), [Proposal { id: 9, moves }])
  before = shown(tab, few)
  tab.click(button("Later", "Short time away"))
  expect shown(tab, few) == before
  expect shown(tab, "Short time away") == ["Short time away (moved)"] + before[1..]
}

test "a step by keyboard is previewed and read out, until the focus leaves" {
  set_time_limit(2m)
  tab = open_april()
  spoken = css(".make-up [aria-live=polite] .block")
  expect tab.count(spoken) == 0
  tab.focus(button("Earlier", few))
  for key in ["tab", "enter", "space"] { tab.press(key) }
  expect tab.texts(spoken) == ["Fri 30 Apr – Sat 1 May with Alex"]
  expect tab.is_focused(button("Later", few))
    and ribbon_of(tab, in_2027(4, 29), in_2027(5, 2)) == "aBBa"
  tab.focus("Today")
  expect tab.count(spoken) == 0 and ribbon_of(tab, in_2027(4, 29), in_2027(5, 2)) == "abba"
}

test "the focus stays in the suggestion when its button is disabled, and doesn't step back" {
  set_time_limit(2m)
  tab = open_april(with_wednesdays())
  tab.focus(button("Later", same_days))
  for _ in 0..2 { tab.press("enter") }
  expect tab.is_focused("Other dates for Same days of the week")
  expect ribbon_of(tab, in_2027(4, 16), in_2027(4, 17)) == "bB"
  tab.press("tab")
  expect tab.is_focused(button("Earlier", same_days))
}

test "on a phone the buttons take taps, and stay under the finger" {
  set_time_limit(2m)
  tab = open_family(weekend_family(), [april_weekend([1])], on_phone: true)
  tab.tap(button("Later", few))

  // The pair is measured, since a button shrinks a little as it's pressed.
  pair = "Other dates for Few handovers"
  place = tab.bounding_box(pair)
  for _ in 0..2 {
    tab.tap(button("Earlier", few))
    expect tab.bounding_box(pair) == place
  }

  expect shown(tab, few)[1] == "Fri 19 – Sat 20 Mar, Mia with Alex"
  expect ribbon(tab, 18, 21) == "aBBa" and not tab.overflows_horizontally(css("html"))
  tab.tap("Today")
  expect ribbon(tab, 18, 21) == "abba"
  tab.tap(button("Add", few))
  expect ribbon(tab, 18, 21) == "aBBa" and tab.has_text(css(".make-up"), "None needed")
}

// Mia's nights with Alex and with Sam, and the handovers.
fn totals(tab: BrowserTab) -> List<Text> {
  tab.texts(css(".child:first-child dd.overnights, .handover-count"))
}

test "the figures leave a suggestion out until it's added, though the calendar previews it" {
  set_time_limit(2m)
  on_phone = each(true, false)
  tab = open_family(weekend_family(), [april_weekend()], on_phone: on_phone)
  if on_phone {
    tab.tap("Next month")
    tab.tap(button("Later", few))
  } else {
    tab.click(button("Later", few))
  }

  expect ribbon_of(tab, in_2027(4, 15), in_2027(4, 18)) == "aBBa"
  expect totals(tab) == ["313 85.8% 311 if agreed", "52 14.2% 54 if agreed", "52 54 if agreed"]
  tab.click(button("Add", few))
  expect totals(tab) == ["313 85.8%", "52 14.2%", "52"]
  expect tab.texts(css(".away"))[1].ends_with(" 19 nights if agreed")
}
