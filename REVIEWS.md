# Reviews

## 8 January 2027, of 1d7b285

I read the rules and the views, and used the released page in Chromium, with its clock at Mon 1 March
2027. In the cases below, the parents are Alex and Sam, and each pattern begins that Monday.

These were all right:

- Forty random families, each opened from a link, against a separate model of patterns, holidays,
  overnights and stretches. Each had a drag, steps there and back, Add and agreeing.
- Stepping to the end of the year, and by touch. The first and last nights of 2000 to 2099.
- A summary printed on four pages, the .ics file, restoring a backup and undoing that, and a link
  that was cut short.
- Odd names, bad numbers, exact holiday dates, double clicks, and Ctrl+Z in a form.
- A 120-night proposal for six children with 200 agreed swaps, which took under a second.

### Bugs

**1. With three children, the summary misses siblings being parted.**

- Input: Mia and Leo are on "Alternate weeks, from Monday", and Ada is with Alex every night. Choose
  Mia, drag 8–14 March, and open Summary.
- Right answer: Mia and Leo would have spent those seven nights together at Sam's. Now Mia goes to
  Alex and Leo is at Sam's alone, so the summary should say that they're parted. SPEC.md asks for the
  nights when siblings are apart, and this is the sheet that both parents sign.
- What it did: it printed "Changes for siblings: None". "Few handovers", with 29 March – 4 April,
  says "siblings apart 7 nights", though Mia and Leo would be newly apart for 14. After Add, the
  summary lists the make-up week under siblings, and still not 8–14 March.

**2. A form that's open for one child saves for another, if another tab replaces the calendar.**

- Input: Mia and Leo are on "Alternate weekends". Under Agreement, choose "Add a later pattern", enter
  6 September 2027, set "Applies to" to Leo, and leave it open. In a second tab, open a link whose
  children are Mia and Ada, on the same pattern, and choose "Replace mine". Go back and press Save.
- Right answer: nothing is saved, and the form says why. README.md promises that when another tab
  "has added or removed such a child", and says that a holiday form can't be saved once its child is
  removed.
- What it did: "Applies to" turned to Ada with no message, and Ada got Leo's pattern. A new holiday
  for Leo does the same, and is saved as "Leo's birthday, Ada only". If the link has Leo and Mia in
  the other order, both forms save for Mia, though Leo is still there.

### For the owner to decide

I saw each of these. README.md allows them, or names the gap.

- **An agreed stay can be broken up with no warning.** On 2-2-3, drag 15–21 March to Sam and agree.
  Sam had the 17th and 18th already. Adding a holiday for Alex on the 17th, or switching that night in
  the original pattern, sends the children to Alex in the middle of Sam's week. Only a later pattern's
  form warns of this. The signed summary lists 15–16 and 19–21 March, and never the whole week.
- **Two copies "match" though only one protects that stay.** If the other parent agreed it as 15–16
  and 19–21 March, the link says that the calendars match. For a drag over 10–11 March, their copy
  then offers Wed 17 March as a make-up night, and mine doesn't.
- **On a phone, the figures count a preview as part of the proposal.** On "Alternate weekends", give
  Sam 9–10 April, tap Later on "Few handovers", and scroll up. "311 if agreed" has gone, as though the
  313 nights with Alex wouldn't change. Agreeing without Add gives 311. The month also stays where it
  was, so the stepped nights may not be on it.
- **A make-up night can be in a school break that keeps the pattern.** In the example, discard the
  proposal, propose 14–15 June, and press Later three times on the first suggestion. It "takes
  nobody's holiday", but after Add the panel says "Holidays affected: Summer break".
- **A make-up night can be one that a set-aside proposal uses.** On "Alternate weekends", give Sam
  9–10 April, add 2–3 April, and set it aside. A drag over 26–27 March is offered 2 April again.
- **A summary over two years leaves the year off** its school collections, stretches and changes for
  siblings. "Mon 8 Mar" and "Wed 8 Mar" can be in one list.
- **A saved calendar that can't be read is replaced without a question,** by a link or by the first
  drag on the example. The warning then goes. The browser's storage keeps a `plan.unread`, but the page
  has no way to get it back. I had to damage the text by hand to see this.

## 8 January 2027, second review, of 8e4f4a8

The code is the same as above, so those bugs stand. I looked where that review didn't, again on the
released page in Chromium at Mon 1 March 2027. Unless a case says otherwise, Mia and Leo are on
"Alternate weekends" from that Monday, with Alex and Sam.

These were all right:

- Storage that's full or blocked, which the page warns of. Midnight passing with stepped suggestions
  and two tabs open. Today's date at UTC+14 and UTC−11.
- Arrow keys over the ends of months and years, a day card's swap over New Year, and dates typed a key
  at a time. Drags that were cancelled or let go off the calendar, and Ctrl+Z under each question.
- Reordering holidays by key and by mouse, and sorting and paging the handovers.
- Printing the year and the summary in dark mode, and each screen's width on a 360-pixel phone.
- A 56-night proposal for 2017, which took under a second.
- 2,000 random clicks, drags and entries, in eight runs. Nothing panicked, and each calendar opened
  again.

### Bugs

**1. A holiday that's counted back from January seems to give this Christmas to the wrong parent.**

- Input: under Agreement for 2027, add your own "Winter break", for the two weeks before school goes
  back: "A weekday of a month", the first Monday of January, "14 days before", 14 nights. Leave
  "Alternates by year" and "In 2027, with Alex", and save.
- Right answer: the form and the list agree with the calendar about who has December 2027, or say that
  their dates begin in 2026. This is where parents check whose turn it is.
- What it did: the form says "2027: Mon 21 Dec – Sun 3 Jan with Alex", and the list for 2027 shows
  just those dates, with no year. The calendar for 2027 gives 20–31 December to **Sam**. The dates
  that were shown are last winter's, and only their weekdays give that away.
- A fixed date of 1 January, from "1 day before", does the same with New Year's Eve. And if the form
  is left on its first date, 1 January, exact dates of 20 December 2027 – 2 January 2028 go to Sam
  under "In 2027, with Alex". The list for 2027 then says only "Fri 1 Jan with Alex".

**2. In high-contrast mode, the year doesn't show where anyone sleeps.**

- Input: open the example with forced colors on, as a Windows contrast theme has them. I used
  Chromium's emulation of `forced-colors: active`.
- Right answer: the two homes and the proposal can still be told apart. SPEC.md says that the page
  shows where each child sleeps.
- What it did: every day but today is an empty box with a date. The ribbons, the proposed nights, the
  holidays' shading and their samples in the key are all gone. The month's words and a day's card can
  still be read.

**3. Searching the handovers for a date, as the table writes it, finds nothing.**

- Input: under Handovers, whose first row is "Fri 5 Mar 2027", search for "Fri 5 Mar 2027", "Fri 5 Mar"
  or "Fri".
- Right answer: that row, and for "Fri" every Friday's. A parent could take it that there's no handover
  that day.
- What it did: "No results". "Sun" finds none either, while "5 Mar" finds the row.

### For the owner to decide

I saw each of these too.

- **A revised proposal leaves the old one behind, under the same name.** Alex sends "Wedding", with
  9–10 April and make-up nights on 2–3 April, and then sends it again with 16–17 April instead. Sam
  opens both links, agrees the second, and reloads. The first "Wedding" is now open, ready to be marked
  as agreed, and gives Alex 2–3 April as well.
- **A reload or a link opens the newest proposal, and not the one that was open.** Propose 9–10 April,
  set it aside, propose 7–8 May, and open April's again. A link that's copied now opens on May's, and
  so does a reload. After "Set aside and start another" and a reload, the next drag joins May's.
- **Arrow keys on a pattern's Length rewrite the pattern.** On "Alternate weeks, from Monday", choosing
  "4 weeks" from the list moves no night. Pressing Down twice to reach it saves three weeks with Alex
  and one with Sam, and Mia's 183 nights with Sam become 91. The grid shows it, and nothing asks.
- **Removing one child can free a sibling's agreed stay for make-up nights.** Put Mia and Leo on
  opposite alternate weeks, with Mia at Alex's first. Drag 15–21 March for both, which moves only Mia,
  and agree. A drag over Leo's 22–24 March is offered 29–31 March. Remove Mia, and the swap goes from
  the list, and 15–17 March is offered.
- **Two years' dates for one holiday can overlap with no warning.** Enter only the dates 20 December
  2027 – 5 January 2028 and 3–7 January 2028. The form shows 3–5 January with both parents, and saves.
  The calendar gives the 4th to Sam, whose dates are the later ones.
