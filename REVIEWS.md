# Reviews

## 8 January 2027, of 1d7b285

I read the rules and the views, and used the released page in Chromium, with its clock at Mon 1 March
2027. In the cases below, the parents are Alex and Sam, and each pattern begins that Monday.

These were all right:

- Forty random families, each opened from a link, against a separate model of patterns, holidays,
  overnights and stretches. Each had a drag, steps there and back, Add and agreeing.
- Stepping to the end of the year, and by touch. The first and last nights of 2000 to 2099.
- A summary printed on four pages, the .ics file, restoring a backup and undoing that, and a link
  that was cut short.
- Odd names, bad numbers, exact holiday dates, double clicks, and Ctrl+Z in a form.
- A 120-night proposal for six children with 200 agreed swaps, which took under a second.

### Bugs

**1. With three children, the summary misses siblings being parted.**

- Input: Mia and Leo are on "Alternate weeks, from Monday", and Ada is with Alex every night. Choose
  Mia, drag 8–14 March, and open Summary.
- Right answer: Mia and Leo would have spent those seven nights together at Sam's. Now Mia goes to
  Alex and Leo is at Sam's alone, so the summary should say that they're parted. SPEC.md asks for the
  nights when siblings are apart, and this is the sheet that both parents sign.
- What it did: it printed "Changes for siblings: None". "Few handovers", with 29 March – 4 April,
  says "siblings apart 7 nights", though Mia and Leo would be newly apart for 14. After Add, the
  summary lists the make-up week under siblings, and still not 8–14 March.

**2. A form that's open for one child saves for another, if another tab replaces the calendar.**

- Input: Mia and Leo are on "Alternate weekends". Under Agreement, choose "Add a later pattern", enter
  6 September 2027, set "Applies to" to Leo, and leave it open. In a second tab, open a link whose
  children are Mia and Ada, on the same pattern, and choose "Replace mine". Go back and press Save.
- Right answer: nothing is saved, and the form says why. README.md promises that when another tab
  "has added or removed such a child", and says that a holiday form can't be saved once its child is
  removed.
- What it did: "Applies to" turned to Ada with no message, and Ada got Leo's pattern. A new holiday
  for Leo does the same, and is saved as "Leo's birthday, Ada only". If the link has Leo and Mia in
  the other order, both forms save for Mia, though Leo is still there.

### For the owner to decide

I saw each of these. README.md allows them, or names the gap.

- **An agreed stay can be broken up with no warning.** On 2-2-3, drag 15–21 March to Sam and agree.
  Sam had the 17th and 18th already. Adding a holiday for Alex on the 17th, or switching that night in
  the original pattern, sends the children to Alex in the middle of Sam's week. Only a later pattern's
  form warns of this. The signed summary lists 15–16 and 19–21 March, and never the whole week.
- **Two copies "match" though only one protects that stay.** If the other parent agreed it as 15–16
  and 19–21 March, the link says that the calendars match. For a drag over 10–11 March, their copy
  then offers Wed 17 March as a make-up night, and mine doesn't.
- **On a phone, the figures count a preview as part of the proposal.** On "Alternate weekends", give
  Sam 9–10 April, tap Later on "Few handovers", and scroll up. "311 if agreed" has gone, as though the
  313 nights with Alex wouldn't change. Agreeing without Add gives 311. The month also stays where it
  was, so the stepped nights may not be on it.
- **A make-up night can be in a school break that keeps the pattern.** In the example, discard the
  proposal, propose 14–15 June, and press Later three times on the first suggestion. It "takes
  nobody's holiday", but after Add the panel says "Holidays affected: Summer break".
- **A make-up night can be one that a set-aside proposal uses.** On "Alternate weekends", give Sam
  9–10 April, add 2–3 April, and set it aside. A drag over 26–27 March is offered 2 April again.
- **A summary over two years leaves the year off** its school collections, stretches and changes for
  siblings. "Mon 8 Mar" and "Wed 8 Mar" can be in one list.
- **A saved calendar that can't be read is replaced without a question,** by a link or by the first
  drag on the example. The warning then goes. The browser's storage keeps a `plan.unread`, but the page
  has no way to get it back. I had to damage the text by hand to see this.
