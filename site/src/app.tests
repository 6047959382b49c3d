import test_tabs { css, open_blank_tab, open_tab, role, wait }
import ./helpers { agree, day, day_of, open_family, overnights, ribbon, ribbon_of, wedding }
import ./rules/fixtures { family, in_2027, march, march_holiday, moves_of, swap_of }

with test_tabs

test "a first visit shows the example family's year, with today marked" {
  set_time_limit(2m)
  tab = open_tab("/")
  expect tab.count(css(".day")) == 365
  expect tab.name_of(css(".day[aria-current]")) == "Mon 1 Mar 2027, Mia with Alex, Leo with Alex"
}

test "the example in README.md runs as shown, in either week and up to 1 April" {
  set_time_limit(2m)
  days_later = each(0, 7, 31)
  tab = open_blank_tab()
  wait(days_later * 24h)
  tab.visit("/")
  expect tab.attribute(css(".day[aria-current]"), "id") == "night-{march(1) + days_later}"

  tab.click("Set up your own")
  tab.type("Your name", "Alex")
  tab.type("The other parent's name", "Sam")
  tab.type("Children, with commas between", "Mia, Leo")
  tab.type("Regular pattern", "Alternate weekends")
  tab.click("Create calendar")
  if days_later == 7 {
    for child in ["Mia", "Leo"] {
      tab.click(css("article[aria-label={child}] button", text: "Start a week later"))
    }
  }

  expect overnights(tab) == "313 52 313 52"

  tab.click("Year")
  tab.drag(day_of(in_2027(4, 9)), day_of(in_2027(4, 10)))
  expect tab.count(css(".added_handovers li")) == 2
  expect tab.is_visible("Mia and Leo in 2027: 311 with Alex (now 313), 54 with Sam (now 52)")

  suggested = css(`.make-up li:has([aria-label$="Few handovers"]) .block`)
  expect tab.texts(suggested) == ["Fri 2 – Sat 3 Apr with Alex"]
  tab.click("Later make-up nights: Few handovers")
  expect tab.texts(suggested) == ["Fri 16 – Sat 17 Apr with Alex"]
  tab.click("Add make-up nights: Few handovers")

  tab.click("Summary")
  expect tab.texts(css(".summary li"))[..4] == [
    "Fri 9 Apr to Sat 10 Apr 2027 (2 nights): Mia and Leo with Sam",
    "Fri 16 Apr to Sat 17 Apr 2027 (2 nights): Mia and Leo with Alex",
    "None",
    "Mia and Leo in 2027: 313 with Alex (unchanged), 52 with Sam (unchanged)",
  ]

  tab.click("Close")
  agree(tab)
  expect ribbon_of(tab, in_2027(4, 9), in_2027(4, 17)) == "bbaaaaaaa"
  expect overnights(tab) == "313 52 313 52" and tab.count(css(".agreed li")) == 1
}

test "a holiday is drawn over the pattern, and changes hands the next year" {
  set_time_limit(2m)
  var agreed = family()
  agreed.holidays.push(march_holiday("Ski week", 3, 3, :alternate(:a)))
  tab = open_family(agreed)
  expect ribbon(tab, 1, 15) == "aabbbaabbbbbbba"
  expect tab.texts(css(".day.holiday")) == ["3", "4", "5"]
  expect tab.texts(css(".holiday-notes li")) == ["Ski week 3–5 Mar, Sam"]
  tab.click("Next year")
  expect tab.count(css(".day")) == 366
  expect tab.texts(css(".holiday-notes li")) == ["Ski week 3–5 Mar, Alex"]
  tab.click("Today")
  expect tab.texts(css(".stepper h2")) == ["2027"]
}

test "a break that keeps the regular pattern isn't credited with a swap inside it" {
  set_time_limit(2m)
  var agreed = fixtures.weekend_family()
  agreed.holidays.push(march_holiday("Break", 6, 10, :as_usual))
  moves = moves_of([1, 2], march(8), march(9), :b)
  agreed.add_swap(swap_of(moves))
  tab = open_family(agreed)
  tab.click("Month")
  expect ribbon(tab, 7, 10) == "abba" and tab.texts(css(".holiday-notes li")) == ["Break 6–15 Mar"]
}

test "a month names who collects from school, on school days only" {
  set_time_limit(2m)
  var agreed = family()
  agreed.holidays.push(march_holiday("Teachers' day", 2, 1, :as_usual))
  tab = open_family(agreed, [wedding()])
  tab.click("Month")
  expect tab.count(css(".day")) == 31
  expect tab.count(css(".collector"), showing: "Alex") == 12
  expect tab.count(css(".collector"), showing: "Sam") == 10
  expect tab.has_text(day(19), "Alex collects") and tab.has_text(day(2), "Teachers' day")
  expect tab.has_text(day(8), "Mia at Sam's") and tab.has_text(day(15), "Leo at Alex's")
  expect tab.texts(css(".day:has(.starts) .date")) == ["1", "8", "15", "19", "22", "29"]
  expect tab.texts(css(".day:has(.ends) .date")) == ["7", "14", "18", "21", "28"]
  for _ in 0..3 { tab.click("Previous month") }
  expect tab.texts(css(".stepper h2")) == ["December 2026"]
}

test "a month says whom each proposed night would go to, until it's agreed" {
  set_time_limit(2m)
  var proposal = wedding()
  proposal.moves[(2, march(9))] = :a
  tab = open_family(proposals: [proposal])
  expect tab.count(css(".destination")) == 0
  tab.click("Month")
  expect tab.texts(css(".day:has(.destination) .date")) == ["9", "19", "20", "21"]
  expect tab.texts(css(".destination")) == ["to Alex"] + List<Text>.filled(6, "to Sam")
  agree(tab)
  expect tab.count(css(".destination")) == 0
}

test "a phone starts on the month, and every screen fits it" {
  set_time_limit(2m)
  tab = open_blank_tab()
  tab.add_touch_screen()
  tab.resize(360, 740)
  tab.visit("/")
  expect tab.is_visible("March 2027") and tab.is_visible("See the proposal")
  expect tab.is_visible("Hold a night, then drag to propose a swap.")
  for screen in ["Year", "Month", "Handovers", "Agreement"] {
    tab.click(role(:tab, screen))
    expect not tab.overflows_horizontally(css("html"))
  }
}

test "today moves on at midnight" {
  set_time_limit(2m)
  tab = open_family()
  wait(16h)
  expect tab.texts(css(".day[aria-current]")) == ["2"]
}

test "the page survives random use" {
  set_time_limit(5m)
  tab = open_tab("/")
  tab.click(role(:tab, each("Month", "Agreement")))
  for _ in 0..60 {
    tab.run_random_steps(1)

    // A reload onto a shorter screen holds its scroll until a key or the wheel is used. A person
    // scrolls with one of those, but a random click's own scrolling would be undone, and it'd miss.
    tab.press("shift")
  }
}
