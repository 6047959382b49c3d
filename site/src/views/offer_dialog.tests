import test_tabs { css }
import ../helpers {
  link_to, open_agreement, open_family, overnights, ribbon, rows, save_in_another_tab, wedding,
}
import ../rules/agreement { Agreement, Parents }
import ../rules/common_holidays { Common }
import ../rules/days
import ../rules/example
import ../rules/fixtures { family, in_2027, march, march_holiday, moves_of, plan_of, swap_of }
import ../rules/holiday { Holiday, Sharing }
import ../rules/pattern { Preset }
import ../rules/timing { Timing }

with test_tabs

// Alex has it in 2027, unless it's shared another way.
fn with_christmas(sharing: Sharing = :alternate(:b)) -> Agreement {
  Agreement { ..family(), holidays: [Holiday { ..Common.christmas.holiday(), id: 9, sharing }] }
}

fn link_with_wedding_agreed(agreed: Agreement) -> Text {
  var plan = plan_of(agreed, [wedding()])
  plan.agree(wedding().id, march(1))
  link_to(plan)
}

const wedding_row =
  "Swapped nights for Mia and Leo, Fri 19 Mar to Sun 21 Mar 2027 | Not swapped | With Sam"

test "a changed holiday is listed beside the swap that was expected" {
  set_time_limit(2m)
  tab = open_family(with_christmas(), [wedding()])
  tab.visit(link_with_wedding_agreed(with_christmas(:always(:b))))
  expect rows(tab, "differences") == [
    "Christmas: sharing | Alternates by year, with Alex in 2027 | With Sam every year",
    wedding_row,
  ]
  expect rows(tab, "counts")
    == ["Mia and Leo in 2027 | 182 with Alex, 183 with Sam | 177 with Alex, 188 with Sam"]
  tab.click("Keep mine")
  expect overnights(tab) == "182 183 182 183" and ribbon(tab, 18, 22) == "aAAAb"
}

test "a holiday that's the same in both isn't mentioned" {
  set_time_limit(2m)
  tab = open_family(with_christmas(), [wedding()])
  tab.visit(link_with_wedding_agreed(with_christmas()))
  expect rows(tab, "differences") == [wedding_row] and not tab.has_text(css("dialog"), "Christmas")
  expect rows(tab, "counts")
    == ["Mia and Leo in 2027 | 182 with Alex, 183 with Sam | 179 with Alex, 186 with Sam"]
}

test "the counts are for this year and next, whichever is showing, and for every child" {
  set_time_limit(2m)
  tab = open_family()
  tab.click("Next year")
  var sent = Agreement { ..with_christmas(), parents: Parents { a: "Alex", b: "Jo" } }
  sent.children[1].name = "Theo"
  tab.visit(link_to(plan_of(sent)))
  expect rows(tab, "counts") == [
    "Leo in 2027 | 182 with Alex, 183 with Sam | Not in this calendar",
    "Theo in 2027 | Not in this calendar | 182 with Alex, 183 with Jo",
    "Mia in 2028 | 182 with Alex, 184 with Sam | 181 with Alex, 185 with Jo",
    "Leo in 2028 | 182 with Alex, 184 with Sam | Not in this calendar",
    "Theo in 2028 | Not in this calendar | 181 with Alex, 185 with Jo",
  ]
}

test "\"Replace mine\" replaces nothing once another tab has changed the calendar" {
  set_time_limit(2m)
  tab = open_family()
  link = link_with_wedding_agreed(family())
  tab.visit(link)
  var changed = plan_of(family())
  if each(true, false) {
    changed.agreement = with_christmas()
  } else {
    changed.proposals.push(wedding())
  }

  theirs = save_in_another_tab(tab, changed, is_heard: each(true, false))
  tab.click("Replace mine")
  expect tab.stored(:local, "plan") == theirs
  expect tab.has_text(
    css(".toast"),
    "The calendar changed in another tab, so nothing was replaced.",
  )

  tab.visit(link)
  tab.click("Replace mine")
  expect overnights(tab) == "179 186 179 186"
}

test "on a phone, a long list scrolls and both buttons stay in reach" {
  set_time_limit(2m)
  tab = open_family(proposals: [wedding()])
  tab.resize(360, 640)
  tab.visit(link_to(example.family(march(1))))
  last = css(".counts li:last-child")
  expect rows(tab, "differences").size == 9 and tab.bounding_box(last).y > 640
  for button in ["Keep mine", "Replace mine"] {
    box = tab.bounding_box(button)
    expect box.y > 0 and box.y + box.height <= 640 and box.x > 0 and box.x + box.width <= 360
  }

  tab.scroll_by(css(".changes"), 0, 5000)
  expect tab.bounding_box(last).y < tab.bounding_box("Keep mine").y
  expect not tab.overflows_horizontally(css(".changes"))
}

const weekly = "Alternate weeks, from Monday. Every 2 weeks, as from Mon 1 Mar 2027: with Alex 1–7 Mar; with Sam 8–14 Mar"

// Changes one term, and returns how the question should put that.
fn change_term(edit agreed: Agreement, which: Int) -> List<Text> {
  edit christmas = agreed.holidays[0]
  match which {
    0 => {
      christmas.name = "Xmas"
      ["Christmas: name | Christmas | Xmas"]
    }
    1 => {
      christmas.timing = Common.thanksgiving.holiday().timing
      [
        "Christmas: dates | 2 nights from 24 December | 5 nights from 1 day before the fourth Thursday of November",
      ]
    }
    2 => {
      christmas.timing.exceptions[2040] =
        days.between(days.day_of(2040, 12, 23), days.day_of(2040, 12, 26))
      ["Christmas: exact dates for 2040 | None | Sun 23 Dec to Wed 26 Dec 2040"]
    }
    3 => {
      christmas.sharing = :halves(:a)
      [
        "Christmas: sharing | Alternates by year, with Alex in 2027 | Split in half, with Sam first in 2027",
      ]
    }
    4 => {
      christmas.school = :open
      ["Christmas: school | Closed | Open as usual"]
    }
    5 => {
      christmas.only = 2
      ["Christmas: children | All children | Leo only"]
    }
    6 => {
      _ = agreed.holidays.pop()
      [
        "Trip (Mia only) is only in mine | 3 nights from 3 March. Regular pattern continues. School: closed. Number 2 in the order. | Not in this calendar",
      ]
    }
    7 => {
      agreed.holidays.insert(0, Holiday { ..Common.easter.holiday(), id: 20 })
      [
        "Easter is only in theirs | Not in this calendar | 3 nights from 2 days before Easter Sunday. Alternates by year, with Sam in 2027. School: closed. Number 1 in the order.",
      ]
    }
    8 => {
      agreed.holidays.reverse()
      ["Order of holidays | Christmas, then Trip (Mia only) | Trip (Mia only), then Christmas"]
    }
    9 => {
      agreed.parents.b = "Jo"
      ["The other parent's name | Sam | Jo"]
    }
    10 => {
      agreed.children[1].name = "Theo"
      [
        "Leo is only in mine | Goes to school. {weekly}. | Not in this calendar",
        "Theo is only in theirs | Not in this calendar | Goes to school. {weekly}.",
        "Swapped nights for Leo, Tue 9 Mar to Wed 10 Mar 2027 | With Alex | Not swapped",
        "Swapped nights for Theo, Tue 9 Mar to Wed 10 Mar 2027 | Not swapped | With Alex",
      ]
    }
    11 => {
      agreed.children[1].pattern.cycle = Preset.every_weekend.cycle()
      [
        "Leo's pattern | {weekly} | Every weekend. Every week, as from Mon 1 Mar 2027: with Alex 1–4 Mar and 7 Mar; with Sam 5–6 Mar",
      ]
    }
    12 => {
      agreed.children[0].goes_to_school = false
      ["Mia's schooling | Goes to school | Doesn't go to school"]
    }
    else => {
      agreed.swaps[0].moves = moves_of([2], march(9), march(9), :b)
      [
        "Swapped nights for Leo, Tue 9 Mar 2027 | With Alex | With Sam",
        "Swapped nights for Leo, Wed 10 Mar 2027 | With Alex | Not swapped",
      ]
    }
  }
}

test "whichever term a link changes, the question lists that and nothing else" {
  set_time_limit(5m)
  var agreed = with_christmas()
  agreed.holidays.push(Holiday { ..march_holiday("Trip", 3, 3, :as_usual), only: 1 })
  moves = moves_of([2], march(9), march(10), :a)
  agreed.swaps.push(swap_of(moves, id: 50))
  tab = open_family(agreed)
  for which in 0..14 {
    var sent = copy agreed
    expected = change_term(edit sent, which)
    tab.visit(link_to(plan_of(sent)))
    expect rows(tab, "differences") == expected
    tab.click("Keep mine")
  }
}

const step_up = "Alternate weeks, from Monday. Every 2 weeks, as from Mon 6 Sep 2027: with Alex 6–12 Sep; with Sam 13–19 Sep"

test "a link's later pattern is listed for each child, with its first night and the overnights" {
  set_time_limit(2m)
  tab = open_family(fixtures.weekend_family())
  tab.visit(link_to(plan_of(fixtures.stepped_up())))
  expect rows(tab, "differences") == [
    "Mia's pattern from Mon 6 Sep 2027 | Not in this calendar | {step_up}",
    "Leo's pattern from Mon 6 Sep 2027 | Not in this calendar | {step_up}",
  ]
  expect rows(tab, "counts") == [
    "Mia and Leo in 2027 | 313 with Alex, 52 with Sam | 273 with Alex, 92 with Sam",
    "Mia and Leo in 2028 | 314 with Alex, 52 with Sam | 184 with Alex, 182 with Sam",
  ]
  tab.click("Replace mine")
  expect overnights(tab) == "273 92 273 92"
}

test "a later pattern that's removed or changed is listed, and so are those of a child who's gone" {
  set_time_limit(2m)
  tab = open_family(fixtures.stepped_up())
  var sent = fixtures.stepped_up()
  sent.children[0].later.clear()
  sent.children[1].later[in_2027(9, 6)].cycle = Preset.every_weekend.cycle()
  tab.visit(link_to(plan_of(sent)))
  expect rows(tab, "differences") == [
    "Mia's pattern from Mon 6 Sep 2027 | {step_up} | Not in this calendar",
    "Leo's pattern from Mon 6 Sep 2027 | {step_up} | Every weekend. Every week, as from Mon 6 Sep 2027: with Alex 6–9 Sep and 12 Sep; with Sam 10–11 Sep",
  ]
  tab.click("Keep mine")

  sent = fixtures.stepped_up()
  _ = sent.children.pop()
  tab.visit(link_to(plan_of(sent)))
  expect rows(tab, "differences") == [
    "Leo is only in mine | Goes to school. Alternate weekends. Every 2 weeks, as from Mon 1 Mar 2027: with Alex 1–4 Mar and 7–14 Mar; with Sam 5–6 Mar. Then: {step_up}. | Not in this calendar",
  ]
}

test "an original pattern that has ended is told on dates that it covered" {
  set_time_limit(2m)
  var agreed = family()
  agreed.children[0].later[march(-13)] = agreed.children[0].pattern
  tab = open_family(agreed)
  agreed.children[0].pattern.cycle = Preset.every_weekend.cycle()
  tab.visit(link_to(plan_of(agreed)))
  expect rows(tab, "differences") == [
    "Mia's original pattern | Alternate weeks, from Monday. Every 2 weeks, as from Mon 4 Jan 2027: with Alex 4–10 Jan; with Sam 11–17 Jan | Every weekend. Every week, as from Mon 4 Jan 2027: with Alex 4–7 Jan and 10 Jan; with Sam 8–9 Jan",
  ]
}

test "later patterns that were entered in the opposite order match, so the proposals are added" {
  set_time_limit(2m)
  tab = open_family(fixtures.with_summer_weekends())
  var sent = fixtures.with_summer_weekends()
  for edit child in sent.children {
    child.later = Map.of(child.later.keys().reversed(), first => (first, child.later[first]))
  }

  tab.visit(link_to(plan_of(sent, [wedding()])))
  expect not tab.is_visible("Replace mine") and ribbon(tab, 18, 22) == "abbAa"
  expect tab.is_visible("Its agreed calendar matches yours, and it has 1 new proposal.")
}

test "any change to a break's turns is listed" {
  set_time_limit(2m)
  tab = open_agreement(with_christmas(:turns(7, :a)))
  mine = "In turns of 7 nights, alternating by year, with Sam first in 2027"
  changes: List<(Sharing, Text)> = [
    (:turns(1, :a), "In turns of 1 night, alternating by year, with Sam first in 2027"),
    (:turns(7, :b), "In turns of 7 nights, alternating by year, with Alex first in 2027"),
    (:fixed_turns(7, :b), "In turns of 7 nights, with Sam first every year"),
  ]
  for (sharing, theirs) in changes {
    tab.visit(link_to(plan_of(with_christmas(sharing))))
    expect rows(tab, "differences") == ["Christmas: sharing | {mine} | {theirs}"]
    tab.click("Keep mine")
  }
}

test "an occurrence that begins in another year is named by its first night, as each copy has it" {
  set_time_limit(2m)
  var agreed = with_christmas()
  agreed.holidays[0].timing = Timing { anchor: :weekday(:first, :monday, 1), offset: -14 }
  tab = open_agreement(agreed)
  mine = "Alternates by year, with Alex for the turn that begins on Mon 21 Dec 2026"
  var sent = copy agreed
  sent.holidays[0].timing.exceptions[2027] = days.between(in_2027(1, 1) - 9, in_2027(1, 3))
  changes: List<(Sharing, Text)> = [
    (:alternate(:a), "Alternates by year, with Sam for the turn that begins on Wed 23 Dec 2026"),
    (:halves(:a), "Split in half, with Sam first from Wed 23 Dec 2026"),
    (
      :turns(7, :b),
      "In turns of 7 nights, alternating by year, with Alex first from Wed 23 Dec 2026",
    ),
  ]
  for (sharing, theirs) in changes {
    sent.holidays[0].sharing = sharing
    tab.visit(link_to(plan_of(sent)))
    expect rows(tab, "differences")[1] == "Christmas: sharing | {mine} | {theirs}"
    tab.click("Keep mine")
  }

  tab.visit(link_to(plan_of(family())))
  expect rows(tab, "differences") == [
    "Christmas is only in mine | 1 night from 14 days before the first Monday of January. {mine}. School: closed. Number 1 in the order. | Not in this calendar",
  ]
}
