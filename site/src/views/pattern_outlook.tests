import test_tabs { css }
import ../helpers { enter_pattern, open_agreement, overnights, rows, stored_plan }
import ../rules/agreement { Agreement, Moves }
import ../rules/common_holidays { Common }
import ../rules/fixtures { homes_from, in_2027, march, swap_of, weekend_family }
import ../rules/holiday { Holiday }
import ../rules/stroke { Stroke }

with test_tabs

const weeks = "Alternate weeks, from Monday"

test "the form gives the overnights and longest stretches for the first night's year and the next" {
  set_time_limit(2m)
  tab = open_agreement(weekend_family())
  tab.click("Previous year")
  enter_pattern(tab, "2027-09-06", weeks)
  expect rows(tab, "counts") == [
    "Mia and Leo in 2027 | 313 with Alex, 52 with Sam | 273 with Alex, 92 with Sam",
    "Mia and Leo in 2028 | 314 with Alex, 52 with Sam | 184 with Alex, 182 with Sam",
  ]
  expect rows(tab, "stretches") == [
    "Mia and Leo in 2027 | 2 nights from Alex, 12 nights from Sam | 7 nights from Alex, 12 nights from Sam",
    "Mia and Leo in 2028 | 2 nights from Alex, 12 nights from Sam | 7 nights from Alex, 7 nights from Sam",
  ]
  expect not tab.is_visible(css("dialog .alert"))

  tab.type("Applies to", "Leo")
  expect tab.texts(css("dialog .counts h4")) == ["Leo in 2027", "Leo in 2028"]
}

test "the form says when nights before today would move, and can still be saved" {
  set_time_limit(2m)
  tab = open_agreement(weekend_family())

  // Alex has the rest of February either way.
  enter_pattern(tab, "2027-02-22", weeks)
  expect not tab.is_visible(css("dialog .alert"))
  tab.type("First night", "2027-02-15")
  expect tab.texts(css("dialog .alert"))
    == ["Nights before today would move. The earliest is Fri 19 Feb 2027."]
  tab.click("Save")
  expect homes_from(stored_plan(tab).agreement, 0, march(-10), 5) == "aaaab"
}

// Sam had 17 and 18 September already.
fn with_trip_and_christmas() -> Agreement {
  var agreed = weekend_family()
  agreed.holidays.push(Holiday { ..Common.christmas.holiday(), id: 9, sharing: :always(:b) })
  drag = Stroke.of_drag(agreed, Moves(), none, in_2027(9, 20), in_2027(9, 17))
  moves = drag.apply(agreed, Moves())
  agreed.add_swap(swap_of(moves, id: 10, title: "Trip"))
  agreed
}

test "the form names a stay that would be broken up, and the swap and the holiday keep their nights" {
  set_time_limit(2m)
  tab = open_agreement(with_trip_and_christmas())
  enter_pattern(tab, "2027-09-06", weeks)
  expect not tab.is_visible(css("dialog .alert"))
  tab.click(css("dialog button", text: "Switch parents"))
  expect tab.texts(css("dialog .alert")) == [
    "The agreed stay “Trip” would be broken up. These nights would leave it: Fri 17 Sep to Sat 18 Sep 2027 (2 nights): Mia and Leo with Alex",
  ]
  tab.click("Save")
  agreed = stored_plan(tab).agreement
  expect homes_from(agreed, 0, in_2027(9, 17), 4) == "aabb"
  expect homes_from(agreed, 1, in_2027(12, 20), 7) == "aaaabba"
  expect overnights(tab) == "265 100 265 100"
}

test "the form and the list fit a phone" {
  set_time_limit(2m)
  tab = open_agreement(Agreement {
    ..with_trip_and_christmas(),
    children: fixtures.stepped_up().children,
  })

  tab.resize(360, 640)
  expect not tab.overflows_horizontally(css("html"))
  enter_pattern(tab, "2027-09-13", weeks)
  expect tab.is_visible(css("dialog .broken")) and not tab.overflows_horizontally(css("dialog"))
}
