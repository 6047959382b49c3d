import test_tabs { css, open_tab, wait }
import ../helpers { day, open_family, ribbon, wedding }

with test_tabs

test "a drag proposes nights in either direction, and leaves their agreed color underneath" {
  set_time_limit(2m)
  tab = open_family()
  tab.drag(day(2), day(3))
  tab.drag(day(12), day(10))
  expect ribbon(tab, 1, 14) == "aAAaaaabbBBBbb"
  expect tab.texts(css(".day:has(.new-handover)")) == ["2", "4", "10", "13"]
  tab.reload()
  expect ribbon(tab, 1, 14) == "aAAaaaabbBBBbb"
}

test "a drag over both homes moves nights one way, and another takes them back" {
  set_time_limit(2m)
  tab = open_family()
  tab.drag(day(6), day(16))
  expect ribbon(tab, 5, 17) == "aAAbbbbbbbAAa"
  tab.drag(day(15), day(16))
  expect ribbon(tab, 5, 17) == "aAAbbbbbbbaaa"
}

test "dragging over both homes again takes the swap back, from either end" {
  set_time_limit(2m)
  (from, until) = each((5, 10), (10, 5))
  tab = open_family()
  tab.drag(day(5), day(10))
  expect ribbon(tab, 4, 11) == "aAAAbbbb"
  tab.drag(day(from), day(until))
  expect ribbon(tab, 4, 11) == "aaaabbbb" and tab.is_visible("Try a swap")
}

test "a drag says when it's taking nights back" {
  set_time_limit(2m)
  tab = open_family(proposals: [wedding()])
  tab.hover(day(20))
  tab.pointer_down()
  tab.point_at(day(23), 10.0, 10.0)
  expect tab.is_visible("Take back 4 nights") and ribbon(tab, 18, 24) == "aAaabbb"
}

test "a drag can be for one child" {
  set_time_limit(2m)
  tab = open_family()
  tab.click("Leo")
  tab.drag(day(2), day(3))
  expect tab.name_of(day(2)) == "Tue 2 Mar 2027, Mia with Alex, Leo with Alex (proposed: Sam)"
}

test "Escape abandons a drag" {
  set_time_limit(2m)
  tab = open_family()
  tab.hover(day(2))
  tab.pointer_down()
  tab.point_at(day(4), 10.0, 10.0)
  expect tab.is_visible("3 nights with Sam") and ribbon(tab, 1, 5) == "aAAAa"
  tab.press("escape")
  tab.pointer_up()
  expect ribbon(tab, 1, 5) == "aaaaa" and tab.is_disabled("Undo")
}

test "a finger proposes after resting, unless it's interrupted" {
  set_time_limit(2m)
  tab = open_family()
  for is_interrupted in [true, false] {
    tab.finger_down(day(2), 10.0, 10.0)
    wait(1s)
    tab.finger_move(day(4), 10.0, 10.0)
    if is_interrupted { tab.cancel_touch() } else { tab.finger_up() }
    expect ribbon(tab, 1, 5) == if is_interrupted { "aaaaa" } else { "aAAAa" }
  }
}

test "each drag is one step to undo, until another tab makes a change" {
  set_time_limit(2m)
  tab = open_family()
  tab.drag(day(1), day(2))
  tab.drag(day(4), day(5))
  tab.press("ctrl+z")
  expect ribbon(tab, 1, 7) == "AAaaaaa"
  tab.click("Redo")
  other = open_tab("/")
  other.drag(day(6), day(7))
  expect ribbon(tab, 1, 7) == "AAaAAAA" and tab.is_disabled("Undo")
}

test "leaving the calendar in the middle of a drag abandons it" {
  set_time_limit(2m)
  tab = open_family()
  tab.hover(day(2))
  tab.pointer_down()
  tab.point_at(day(4), 10.0, 10.0)
  tab.press_in("Year", "end")
  tab.pointer_up()
  tab.click("Year")
  expect ribbon(tab, 1, 5) == "aaaaa" and tab.is_disabled("Undo")
}
