import test_tabs { BrowserTab, css }
import ../helpers { open_family, wedding }
import ../rules/agreement { Child }
import ../rules/fixtures { family, march, moves_of }
import ../rules/pattern { Home, Pattern }
import ../rules/plan { Proposal }

with test_tabs

test "the summary can be copied into a message" {
  set_time_limit(2m)
  tab = open_family(proposals: [wedding()])
  tab.click("Add make-up nights: Same days of the week")
  tab.click("Summary")
  tab.click("Copy as text")
  expect tab.copied() == """
    Proposed change: Wedding
    Prepared for Alex and Sam on Mon 1 Mar 2027. Nothing changes until both agree. A night is dated by the evening on which it begins.

    Nights that would change
    - Fri 12 Mar to Sun 14 Mar 2027 (3 nights): Mia and Leo with Alex
    - Fri 19 Mar to Sun 21 Mar 2027 (3 nights): Mia and Leo with Sam

    Holidays affected
    - None

    Overnights
    - Mia and Leo in 2027: 182 with Alex (unchanged), 183 with Sam (unchanged)

    New handovers
    - Fri 12 Mar: Mia and Leo to Alex, at school
    - Fri 19 Mar: Mia and Leo to Sam, at school

    Handovers no longer needed
    - Mon 15 Mar: Mia and Leo to Alex, at school
    - Mon 22 Mar: Mia and Leo to Sam, at school

    Changed school collections
    - Fri 12 Mar: Alex collects Mia and Leo
    - Fri 19 Mar: Sam collects Mia and Leo

    Longer stretches away
    - Mia and Leo away from Alex for 10 nights, 19–28 Mar

    Changes for siblings
    - None

    """
}

test "the sheet that's signed has the same lines as the text that's copied" {
  set_time_limit(2m)
  tab = open_family(proposals: [wedding()])
  tab.click("Add make-up nights: Same days of the week")
  tab.click("Summary")
  tab.click("Copy as text")
  copied = (tab.copied() else panic("nothing was copied")).lines().filter(it => not it.is_empty())
  expect tab.texts(css(".summary article :is(h2, h3, li), .summary article > p"))
    == copied.map(it => "{it.strip_prefix("- ") else it}")
}

test "on paper there's the summary, without its buttons or the calendar" {
  set_time_limit(2m)
  tab = open_family(proposals: [wedding()])
  tab.click("Summary")
  expect tab.is_visible("Print")
  tab.set_printing(true)
  expect tab.texts(css(".summary li"))[0]
    == "Fri 19 Mar to Sun 21 Mar 2027 (3 nights): Mia and Leo with Sam"
  expect tab.texts(css(".signatures p")) == ["Alex, signature and date", "Sam, signature and date"]
  expect not tab.is_visible("Print") and not tab.is_visible(css(".calendar"))
}

// Mia would go to Alex for a week that she and Leo have with Sam.
fn mia_alone() -> Proposal {
  Proposal { id: 9, moves: moves_of([1], march(8), march(14), :a) }
}

fn changes_for_siblings(tab: BrowserTab) -> List<Text> {
  tab.click("Summary")
  lines = tab.texts(css(".summary section:last-of-type li"))
  tab.press("escape")
  lines
}

test "of three children, the summary names each two who'd be parted or brought together" {
  set_time_limit(2m)
  var agreed = family()
  with_alex = Pattern { start: march(1), cycle: List.filled(7, Home.a) }
  agreed.children.push(Child { id: 3, name: "Ada", pattern: with_alex })
  tab = open_family(agreed, [mia_alone()])
  expect changes_for_siblings(tab)
    == ["8–14 Mar: Mia and Leo in different homes", "8–14 Mar: Mia and Ada no longer apart"]

  few = `.make-up li:has([aria-label$="Few handovers"])`
  expect tab.texts(css("{few} .block")) == ["Mon 29 Mar – Sun 4 Apr, Mia with Sam"]
  expect tab.texts(css("{few} small"))[0].ends_with(", siblings apart 14 nights")
  tab.click("Add make-up nights: Few handovers")
  expect changes_for_siblings(tab) == [
    "8–14 Mar: Mia and Leo in different homes",
    "29 Mar – 4 Apr: Mia and Leo in different homes",
    "29 Mar – 4 Apr: Mia and Ada in different homes",
    "8–14 Mar: Mia and Ada no longer apart",
  ]
  expect tab.texts(css(".apart-count")) == ["183 nights 190 if agreed"]
}

test "of two children, it names neither" {
  set_time_limit(2m)
  expect changes_for_siblings(open_family(proposals: [mia_alone()]))
    == ["8–14 Mar: in different homes"]
}
