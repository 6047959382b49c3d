import test_tabs { BrowserTab, css }
import ../helpers { agree, day, open_family }
import ../rules/fixtures { family, march, march_holiday, moves_of }
import ../rules/holiday { Holiday }
import ../rules/plan { Proposal }
import ../rules/timing { Timing }
import ../rules/days

with test_tabs

// Sam has 1 to 3 January. From Monday 4 January there are 26 weeks with Alex, 25 with Sam, and
// then Sam's five nights to the end of the year.
test "the figures stay as agreed, with a proposal's beside them" {
  set_time_limit(2m)
  tab = open_family(proposals: [Proposal { id: 9, moves: moves_of([2], march(6), march(7), :b) }])
  expect tab.texts(css("dd.overnights"))
    == ["182 49.9%", "183 50.1%", "182 49.9% 180 if agreed", "183 50.1% 185 if agreed"]
  expect tab.texts(css(".away")) == [
    "7 nights 28 Dec – 3 Jan",
    "7 nights 4–10 Jan",
    "7 nights 28 Dec – 3 Jan 9 nights if agreed",
    "7 nights 4–10 Jan",
  ]
  expect tab.texts(css(".handover-count")) == ["52 53 if agreed"]
  expect tab.texts(css(".apart-count")) == ["0 nights 2 if agreed"]
}

test "one child's holiday parts the siblings, on the calendar too" {
  set_time_limit(2m)
  var agreed = family()
  agreed.holidays.push(Holiday { ..march_holiday("Camp", 6, 4, :always(:a)), only: 1 })
  tab = open_family(agreed)
  expect tab.texts(css(".overnights strong")) == ["184", "181", "182", "183"]
  expect (tab.attribute(css(".child:first-child .ribbon.home-a"), "style") else "").contains("184")
  expect tab.texts(css(".apart-count")) == ["2 nights"]
  expect tab.texts(css(".day:has(.apart)")) == ["8", "9"]
}

test "a stretch over New Year is counted in full, in both years" {
  set_time_limit(2m)
  var agreed = family()
  timing = Timing { anchor: :date(12, 20), nights: 21 }
  agreed.holidays.push(Holiday { id: 9, name: "Winter", timing, sharing: :alternate(:a) })
  tab = open_family(agreed)
  expect tab.texts(css(".away"))[0] == "35 nights 13 Dec – 16 Jan"
  tab.click("Next year")
  expect tab.texts(css(".away"))[0] == "35 nights 13 Dec – 16 Jan"
}

test "a stretch with no end isn't given one" {
  set_time_limit(2m)
  var agreed = family()
  agreed.children[0].pattern.cycle = List.filled(7, Home.a)
  expect open_family(agreed).texts(css(".away"))[..2] == ["0 nights", "All year"]
}

fn numbers(tab: BrowserTab, selector: Str) -> List<Text> {
  tab.texts(css(selector)).filter(it => not it.is_empty()).map(it => "{it.cut(' ').0}")
}

fn agreed_figures(tab: BrowserTab) -> List<Text> { numbers(tab, ".figures dd > :is(strong, b)") }

test "whatever is done short of Add, the figures “if agreed” are those that agreeing gives" {
  set_time_limit(5m)
  children: List<Int> = each([1, 2], [2])
  moves = moves_of(children, march(19), march(21), :b)
  tab = open_family(proposals: [Proposal { id: 9, moves }])
  tab.click("Month")
  before = agreed_figures(tab)

  // Every button of every suggestion is reached with the mouse, and then with the keys.
  var promised = List<List<Text>>()
  for option in 1..=tab.count(css(".make-up li")) {
    for kind in [".steps > :last-child", ".steps > :first-child", ".add"] {
      button = css(".make-up li:nth-child({option}) {kind}")
      tab.hover(button)
      promised.push(numbers(tab, ".if-agreed"))
      tab.hover("Today")
      tab.focus(button)
      if kind != ".add" { tab.press("enter") }
      promised.push(numbers(tab, ".if-agreed"))
    }
  }

  agree(tab)
  after = agreed_figures(tab)
  changed = days.between(0, after.size - 1).nights().filter(i => after[i] != before[i])
  expect promised.size >= 12 and not changed.is_empty()
  for figures in promised { expect figures == changed.map(i => after[i]) }
}

test "they follow a drag while it's going on" {
  set_time_limit(2m)
  tab = open_family()
  tab.hover(day(2))
  tab.pointer_down()
  tab.point_at(day(4), 10.0, 10.0)
  expect numbers(tab, ".if-agreed") == ["179", "186", "179", "186", "54"]
  tab.press("escape")
  expect numbers(tab, ".if-agreed").is_empty()
}
