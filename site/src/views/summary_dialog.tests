import test_tabs { css }
import ../helpers { open_family, wedding }

with test_tabs

test "the summary can be copied into a message" {
  set_time_limit(2m)
  tab = open_family(proposals: [wedding()])
  tab.click("Add make-up nights: Same days of the week")
  tab.click("Summary")
  tab.click("Copy as text")
  expect tab.copied() == """
    Proposed change: Wedding
    Prepared for Alex and Sam on Mon 1 Mar 2027. Nothing changes until both agree. A night is dated by the evening on which it begins.

    Nights that would change
    - Fri 12 Mar to Sun 14 Mar 2027 (3 nights): Mia and Leo with Alex
    - Fri 19 Mar to Sun 21 Mar 2027 (3 nights): Mia and Leo with Sam

    Holidays affected
    - None

    Overnights
    - Mia and Leo in 2027: 182 with Alex (unchanged), 183 with Sam (unchanged)

    New handovers
    - Fri 12 Mar: Mia and Leo to Alex, at school
    - Fri 19 Mar: Mia and Leo to Sam, at school

    Handovers no longer needed
    - Mon 15 Mar: Mia and Leo to Alex, at school
    - Mon 22 Mar: Mia and Leo to Sam, at school

    Changed school collections
    - Fri 12 Mar: Alex collects Mia and Leo
    - Fri 19 Mar: Sam collects Mia and Leo

    Longer stretches away
    - Mia and Leo away from Alex for 10 nights, 19–28 Mar

    Changes for siblings
    - None

    """
}

test "the sheet that's signed has the same lines as the text that's copied" {
  set_time_limit(2m)
  tab = open_family(proposals: [wedding()])
  tab.click("Add make-up nights: Same days of the week")
  tab.click("Summary")
  tab.click("Copy as text")
  copied = (tab.copied() else panic("nothing was copied")).lines().filter(it => not it.is_empty())
  expect tab.texts(css(".summary article :is(h2, h3, li), .summary article > p"))
    == copied.map(it => "{it.strip_prefix("- ") else it}")
}

test "on paper there's the summary, without its buttons or the calendar" {
  set_time_limit(2m)
  tab = open_family(proposals: [wedding()])
  tab.click("Summary")
  expect tab.is_visible("Print")
  tab.set_printing(true)
  expect tab.texts(css(".summary li"))[0]
    == "Fri 19 Mar to Sun 21 Mar 2027 (3 nights): Mia and Leo with Sam"
  expect tab.texts(css(".signatures p")) == ["Alex, signature and date", "Sam, signature and date"]
  expect not tab.is_visible("Print") and not tab.is_visible(css(".calendar"))
}
