import test_tabs { css }
import ../helpers { open_family }
import ../rules/fixtures { family, march, march_holiday, moves_of }
import ../rules/holiday { Holiday }
import ../rules/plan { Proposal }
import ../rules/timing { Timing }

with test_tabs

// Sam has 1 to 3 January. From Monday 4 January there are 26 weeks with Alex, 25 with Sam, and
// then Sam's five nights to the end of the year.
test "the figures stay as agreed, with a proposal's beside them" {
  set_time_limit(2m)
  tab = open_family(proposals: [Proposal { id: 9, moves: moves_of([2], march(6), march(7), :b) }])
  expect tab.texts(css("dd.overnights"))
    == ["182 49.9%", "183 50.1%", "182 49.9% 180 if agreed", "183 50.1% 185 if agreed"]
  expect tab.texts(css(".away")) == [
    "7 nights 28 Dec – 3 Jan",
    "7 nights 4–10 Jan",
    "7 nights 28 Dec – 3 Jan 9 nights if agreed",
    "7 nights 4–10 Jan",
  ]
  expect tab.texts(css(".handover-count")) == ["52 53 if agreed"]
  expect tab.texts(css(".apart-count")) == ["0 nights 2 if agreed"]
}

test "one child's holiday parts the siblings, on the calendar too" {
  set_time_limit(2m)
  var agreed = family()
  agreed.holidays.push(Holiday { ..march_holiday("Camp", 6, 4, :always(:a)), only: 1 })
  tab = open_family(agreed)
  expect tab.texts(css(".overnights strong")) == ["184", "181", "182", "183"]
  expect (tab.attribute(css(".child:first-child .ribbon.home-a"), "style") else "").contains("184")
  expect tab.texts(css(".apart-count")) == ["2 nights"]
  expect tab.texts(css(".day:has(.apart)")) == ["8", "9"]
}

test "a stretch over New Year is counted in full, in both years" {
  set_time_limit(2m)
  var agreed = family()
  timing = Timing { anchor: :date(12, 20), nights: 21 }
  agreed.holidays.push(Holiday { id: 9, name: "Winter", timing, sharing: :alternate(:a) })
  tab = open_family(agreed)
  expect tab.texts(css(".away"))[0] == "35 nights 13 Dec – 16 Jan"
  tab.click("Next year")
  expect tab.texts(css(".away"))[0] == "35 nights 13 Dec – 16 Jan"
}

test "a stretch with no end isn't given one" {
  set_time_limit(2m)
  var agreed = family()
  agreed.children[0].pattern.cycle = List.filled(7, Home.a)
  expect open_family(agreed).texts(css(".away"))[..2] == ["0 nights", "All year"]
}
