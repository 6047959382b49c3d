import test_tabs { css, open_tab }
import ../helpers { agree, day, open_family, overnights, ribbon, save_in_another_tab, wedding }
import ../rules/fixtures { family, march, moves_of, plan_of, swap_of }

with test_tabs

test "a proposal lists the handovers that it creates and removes" {
  set_time_limit(2m)
  tab = open_family(proposals: [wedding()])
  expect tab.texts(css(".nights li"))
    == ["Fri 19 Mar to Sun 21 Mar 2027 (3 nights): Mia and Leo with Sam"]
  expect tab.texts(css(".added_handovers li")) == ["Fri 19 Mar: Mia and Leo to Sam, at school"]
  expect tab.texts(css(".removed_handovers li")) == ["Mon 22 Mar: Mia and Leo to Sam, at school"]
  expect tab.texts(css(".time_away li")) == ["Mia and Leo away from Alex for 10 nights, 19–28 Mar"]
}

test "nothing changes until both parents are said to have agreed" {
  set_time_limit(2m)
  tab = open_family(proposals: [wedding()])
  tab.click("Mark as agreed")
  tab.click("Not yet")
  expect overnights(tab) == "182 183 182 183" and ribbon(tab, 18, 22) == "aAAAb"
  agree(tab)
  tab.reload()
  expect overnights(tab) == "179 186 179 186" and ribbon(tab, 18, 22) == "abbbb"
  expect tab.texts(css(".day:has(.swapped)")) == ["19", "20", "21"]
  expect tab.is_visible("Marked as agreed on Mon 1 Mar 2027")
  tab.click("Reopen Wedding")
  tab.click("Yes, reopen it")
  expect overnights(tab) == "182 183 182 183" and ribbon(tab, 18, 22) == "aAAAb"
}

test "a title that's still being typed is kept when the swap is agreed" {
  set_time_limit(2m)
  tab = open_family(proposals: [wedding()])
  tab.type("What it's for", " Work trip ")
  agree(tab)
  expect tab.is_visible("Reopen Work trip")
}

test "a discarded proposal comes back with Undo" {
  set_time_limit(2m)
  tab = open_family(proposals: [wedding()])
  tab.click("Discard proposal")
  expect ribbon(tab, 18, 22) == "aaaab" and tab.is_visible("Try a swap")
  tab.click("Undo")
  expect ribbon(tab, 18, 22) == "aAAAb"
}

test "agreeing to one proposal leaves another waiting" {
  set_time_limit(2m)
  tab = open_family(proposals: [wedding()])
  tab.click("Set aside and start another")
  tab.drag(day(16), day(17))
  agree(tab)
  expect ribbon(tab, 15, 22) == "abbaaaab"
  tab.click("Open Wedding")
  expect ribbon(tab, 15, 22) == "abbaAAAb"
}

test "a proposal that has been overtaken can't be agreed" {
  set_time_limit(2m)
  tab = open_family(proposals: [wedding(), Proposal { ..wedding(), id: 51, title: "Again" }])
  agree(tab)
  tab.click("Open Wedding")
  expect tab.has_text(css("#proposal"), "nothing left to agree")
    and not tab.is_visible("Mark as agreed")
}

test "a yes doesn't cover what another tab changed meanwhile" {
  set_time_limit(2m)
  tab = open_family(proposals: [wedding()])
  tab.click("Mark as agreed")
  other = open_tab("/")
  other.type("What it's for", "Something else")
  other.press("enter")
  tab.click("Yes, it's agreed")
  expect overnights(tab) == "182 183 182 183"
}

test "nor does a yes cover a change that this tab hasn't heard of yet" {
  set_time_limit(2m)
  tab = open_family(proposals: [wedding()])
  tab.click("Mark as agreed")
  longer = Proposal { ..wedding(), moves: moves_of([1, 2], march(15), march(21), :b) }
  save_in_another_tab(tab, plan_of(family(), [longer]), is_heard: false)
  tab.click("Yes, it's agreed")
  expect overnights(tab) == "182 183 182 183" and ribbon(tab, 14, 22) == "bAAAAAAAb"
  expect tab.is_visible("The calendar changed in another tab. Please check the proposal again.")
}

test "Undo and Redo don't erase a swap that another tab has only just agreed" {
  set_time_limit(2m)
  step = each("Undo", "Redo")
  tab = open_family(proposals: [wedding()])
  tab.click("Discard proposal")
  if step == "Redo" { tab.click("Undo") }
  var agreed = family()
  agreed.swaps.push(swap_of(wedding().moves, id: 50))
  save_in_another_tab(tab, plan_of(agreed), is_heard: false)
  tab.click(step)
  expect overnights(tab) == "179 186 179 186"
}
