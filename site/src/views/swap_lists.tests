import test_tabs { BrowserTab, css }
import ../helpers { open_family, overnights, ribbon, save_in_another_tab, wedding }
import ../rules/agreement { Agreement, Moves }
import ../rules/fixtures { family, march, march_holiday, moves_of, plan_of, swap_of }

with test_tabs

fn with_swap(moves: Moves) -> Agreement {
  Agreement { ..family(), swaps: [swap_of(moves, id: 50, title: "Wedding")] }
}

fn question(tab: BrowserTab) -> Text { tab.texts(css("dialog :is(h2, p)")).join(" ") }

test "Reopen asks first, and says which nights would move" {
  set_time_limit(2m)
  tab = open_family(with_swap(wedding().moves))
  tab.click("Reopen Wedding")
  expect question(tab)
    == "Reopen “Wedding”? It would be a proposal again. These nights would move: • Fri 19 Mar to Sun 21 Mar 2027 (3 nights): Mia and Leo with Alex"
  tab.click("Keep it agreed")
  expect overnights(tab) == "179 186 179 186" and tab.is_disabled("Undo")
  tab.click("Reopen Wedding")
  tab.click("Yes, reopen it")
  expect overnights(tab) == "182 183 182 183" and ribbon(tab, 18, 22) == "aAAAb"
  expect tab.value("What it's for") == "Wedding"
}

test "nights that a later swap or a holiday would keep where they are aren't listed" {
  set_time_limit(2m)
  var agreed = with_swap(wedding().moves)
  agreed.holidays.push(march_holiday("Trip", 19, 2, :always(:b)))
  (children, listed) = each(
    (List.filled(1, 1), "These nights would move: • Sun 21 Mar 2027 (1 night): Leo with Alex"),
    ([1, 2], "No nights would move."),
  )
  moves = moves_of(children, march(21), march(21), :a)
  agreed.swaps.push(swap_of(moves, id: 51))
  tab = open_family(agreed)
  tab.click("Reopen Wedding")
  expect question(tab) == "Reopen “Wedding”? It would be a proposal again. {listed}"
}

test "a yes reopens nothing once another tab has changed the calendar" {
  set_time_limit(2m)
  var agreed = with_swap(wedding().moves)
  tab = open_family(agreed)
  tab.click("Reopen Wedding")
  if each(true, false) { agreed.swaps.clear() } else { agreed.parents.a = "Jo" }
  changed = save_in_another_tab(tab, plan_of(agreed), is_heard: each(true, false))
  tab.click("Yes, reopen it")
  expect tab.stored(:local, "plan") == changed
  expect tab.is_visible("The calendar changed in another tab, so nothing was reopened.")
}

test "on a phone, a long list of nights leaves both buttons in reach" {
  set_time_limit(2m)
  tab = open_family(with_swap(moves_of([1, 2], march(1), march(300), :b)))
  tab.resize(360, 640)
  tab.click("Reopen Wedding")
  for button in ["Keep it agreed", "Yes, reopen it"] {
    box = tab.bounding_box(button)
    expect box.y > 0 and box.y + box.height <= 640
  }
}
