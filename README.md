# Two Homes Calendar

A parenting calendar that shows what an agreement means for the actual year. It lays holidays and
agreed swaps over each child's regular patterns, and shows where they sleep, who collects them from
school, their overnights, their longest stretch away from each parent, and when siblings are apart.

It's a web page with no server, written in Stet. Stet's pages are experimental, and this one has
only been tried in Chromium.

    stet run --watch    # serves it at http://127.0.0.1:8080
    stet release        # writes the site to site/dist
    stet prove --thorough && stet test --thorough --scripts

## Using it

1. The page opens on an example family. Choose **Set up your own**, and then, under **Agreement**,
   adjust each child's pattern and add holidays and school breaks. If the pattern changes from a
   date, choose **Add a later pattern**.
2. **Drag across nights** to propose a swap, and over them again to take it back. On a phone, hold a
   night first. You can also click a day, or reach it with the arrow keys, and propose from there.
3. The panel lists the handovers that the swap creates and removes, and offers **make-up nights**.
   **Earlier** and **Later** step a suggestion to other dates, and **Add** takes those that are shown.
4. **Summary** gives a neutral sheet to print or copy. **Mark as agreed** makes the swap count, and
   **Reopen** turns it back into a proposal. Both ask first.

The calendar is kept in your browser. **Share** puts a copy in a link for the other parent, saves a
backup, or exports the year's handovers. Opening a link adds its proposals to yours if the names,
patterns, holidays and swapped nights match, whenever each of you marked them as agreed. Otherwise it
lists the differences, and asks before it replaces your calendar and your proposals. The two copies
aren't kept in step.

## The rules, and what's proved

Each rule is in bold, and is followed by its parts and its limits. A part is proved unless it's called
only tested. The names in brackets are files in site/src/rules.

**Each child has exactly one home each night.** Every child gets one home for every date, and no
night is counted for both parents or for neither. (`agreement`, `timeline`, `tally`)

**Holidays override the pattern without shifting it.** (`agreement`, `pattern`, `holiday`, `timing`,
`setup`)

- The latest agreed swap wins, then the highest holiday that gives the night to a parent. Any other
  night follows the child's latest pattern that has begun, or else the original, and each pattern
  repeats by date alone.
- A swap wins only on the nights that it moved. If a dragged night was at that home already, a new
  holiday, a change of pattern or reopening an earlier swap can still take it out of the stay.
- Every night among a holiday's dates is found. Working out those dates is only tested, and so is
  which year's turn wins if two overlap.
- The nights that are worked out for a turn, in the form and the list, are just that year's dates,
  each with the parent whom this holiday gives it to on the calendar. A higher holiday or a swap isn't
  shown there. Which turns a year lists, and their wording, are only tested.
- An alternating holiday changes hands each year. A split one gives its first half, with any odd
  night, to one parent and the rest to the other, and they change places each year. A holiday that
  has only hand-entered dates goes by the year of each first night, so a parent can get two in a row.
- A break in turns begins with the parent whose year it is, or who always begins, and changes hands
  just when a whole number of turns has gone by. Its own dates and terms decide each night that no
  swap or higher holiday has.
- One child's holiday moves none of a sibling's nights. Saving or removing a holiday moves no night
  outside its old and new dates. Removing a child leaves the others' nights, agreed and proposed.

**A change of pattern moves only its own nights.** (`later_patterns`, `outlook`)

- Adding or removing a later pattern, or changing its weeks, moves no night before its first, none
  from the next pattern's first onward, and none of a child it isn't for. Editing the original moves
  none from the first later pattern onward.
- Moving only a first night moves only nights between the old and new dates, unless it passes another
  pattern's. A new pattern's first week holds its first night.
- No change of pattern moves a night that a holiday or an agreed swap decides.
- A pattern that's saved goes to each child whom it's for, and takes the place of none but the one
  that's being edited. It's never saved over patterns that have changed since its form opened, and a
  refusal changes nothing. That the form refuses no more than it should is only tested.
- For each child, the earliest past night that would move is found, and so are just the nights that
  would leave a swap's stay. Running those searches for every affected child and swap, and the form's
  overnights and stretches, are only tested. So is copying patterns to a new child or a sibling.

**A form never saves for a child who wasn't chosen.** (`later_patterns`, `setup`)

- A later pattern goes only to children whom its form offered and was set to, under the same names.
- The check before one child's holiday is saved passes only if that child still has the name that was
  chosen. It's only tested that the form makes that check, and refuses no more than it should.
- It's only tested that the forms go on showing the chosen child, and that a day's form, a drag and
  **Remove** keep to theirs.

**A proposal changes nothing until it's agreed.** (`plan`, `stroke`, `exchange`, `edits`, `promises`,
and site/src/app.stet)

- Making, changing, renaming, importing or discarding a proposal leaves the agreement and the other
  proposals as they were.
- A drag moves just the nights that it crosses, for the chosen children. Which home it sends them to,
  and that a second drag takes them back, is only tested.
- Agreeing puts each proposed night where it was proposed, and moves no other. It does nothing if
  the calendar is no longer the one that the parents were asked about.
- Reopening a swap puts the nights that it decided back where they'd be without it, and moves no
  other. Agreeing and then reopening brings back the agreement and the proposal's nights as they were.
- The nights that are worked out for Reopen's question are just those that reopening then moves.
  Reopening does nothing if the calendar is no longer the one that was asked about.
- No control can add or reopen a swap until a question has been answered with yes, even one that's
  added later. What the question says is only tested.
- Work on names, patterns and holidays can't change a swap or a proposal, though removing a child
  takes their nights out of both.
- Undo, Redo, **New calendar**, a link and a file can each replace the whole calendar, swaps and all,
  so they're outside these proofs. It's only tested that Undo and Redo go back to what was there, and
  that the others ask first. A link or a file doesn't ask if nothing is saved, or if what's saved
  can't be read.

**Make-up nights restore the count, and take nobody's holiday.** (`suggestions`, `make_up`,
`promises`)

- These hold for a suggestion on its first dates, and wherever it's been stepped to.
- The years that a suggestion names are whole ones. They begin with the proposal's first, and hold
  every proposed night and every make-up night.
- Adding a suggestion and then agreeing leaves each child's total with each parent as it was, if the
  calendar doesn't change in between. The total is over those years together, so a single year's
  count may change.
- Make-up nights are after today, and no holiday or agreed swap has decided them for that child. They
  can be in a school break that keeps the regular pattern.
- A suggestion never breaks up a stay that's in the open proposal, or that this copy has as agreed.
  That includes the dragged nights that were at that home already. It may use nights that are in a
  proposal that's set aside.
- "None needed" is the answer just when no child's count would change, taking all years together.
- It's only tested that nights are found whenever the years that are searched have enough, that no
  more years are used than are needed, and that a suggestion's first label, its line about handovers,
  stays and siblings, and the last year that's named as searched, are right.

**A step can be taken back, and Add adds just what's shown.** (`stepping`, `promises`, and
site/src/state/proposing.stet)

- A step moves all of a suggestion's nights by the same whole weeks, for the same children and to the
  same parent. It goes to the nearest week at which they can all be given back, and there's nowhere
  to go just when no such week is left in the years that are named.
- Later and then Earlier brings back the same dates, and so does the reverse, so long as the
  calendar, the proposal and today's date are the same.
- A step saves nothing, so it can't change the proposal or the calendar.
- The nights that are worked out for a suggestion's list are just the changes that Add would add.
  Turning the list into words is only tested.
- It's only tested that a step leaves the other suggestions alone, when they start afresh, and that
  the buttons, the heading and the preview follow these rules.

**The summary lists just what agreeing would change.** (`review`, `changes`, `promises`)

- Its nights, school collections, new handovers and dropped handovers are all of those that would
  change, and no others. Each child has the right counts, before and after, for each year that the
  proposal touches. There's no summary just when no night would change.
- Its changes for siblings have, for each two children, just the nights on which they'd be parted,
  and just those on which they'd no longer be apart.
- It's only tested that each item comes once and in order, and that the sentences say what the lists
  hold. So are the holidays affected, the longer stretches, and which days are school days.

**The question before replacing lists every difference in names, patterns, holidays and swapped
nights, and nothing else.** (`differences`, `plan`)

- For each child who's compared, a night is listed just when the two copies' swaps differ on it, and
  with the home that each gives it. Two holidays that are paired have something listed just when
  they differ.
- A swap's title, the day on which it was agreed, and its dragged nights that were at that home
  already aren't compared. So two copies can match and still offer different make-up nights.
- "Replace mine" does nothing if the calendar is no longer the one that was compared.
- The rest is only tested: pairing the children, the parents and the holidays, the other kinds of
  difference, the overnights and the wording. On generated pairs, making the listed changes to mine
  gives theirs, none can be left out, and the list is empty just when the copies match.

**A proposal that's taken from a link moves the same named children, on the same nights, as it did
for its sender, and changes nothing that's agreed.** (`exchange`, `ids`)

- That's proved once the link has been read. Reading it, and taking its proposals only when the two
  agreements match, are only tested.

**A calendar that the page has accepted opens again after any change.** (`exchange`, `edits`, `plan`,
`setup`)

- Each time that a saved calendar, a link or a file is read, it's checked for a child, for valid dates
  and for sound ids, which are the numbers that tell its children, holidays, swaps and proposals
  apart. It's refused if it fails.
- No edit can make it fail that check, as by giving two things the same id or removing the last child.
- It's only tested that a calendar comes back from its text as it was, and that one from before later
  patterns and turns keeps its nights. So is giving a link or a file new ids, which keeps them from
  running out.

The proofs about lists and links tell children apart by name. That the page refuses a name that's
taken, in a form, a link or a file, is only tested.

Finding a night's home is proved never to panic. The other claims hold whenever their code returns,
and those about the page rest on Stet's experimental model of one.

**Also only tested:** the year's stretches away and nights apart; the pattern editor and the holiday
form, with its warning; that each control passes the right values to these rules; and all that the
page draws. Generated families are used to compare summaries, suggestions and their steps, days and a
later pattern's figures with a plain look at the calendar before and after, and generated holidays to
compare the form's and the list's words with the calendar. test/forced_colors.py looks at the pixels
under Chromium's emulation of a light and a dark contrast theme. No real Windows theme has been tried.

## Later patterns, and turns in a break

- A night follows the child's latest pattern that has begun, or else the original. Holidays and
  agreed swaps lie on top, and open proposals keep their nights.
- A later pattern begins on any night from 2000 to 2099, for one child or for all. If one of them has
  another that begins that night, it's refused for everyone. Once it's saved, each child's is their
  own to edit or remove.
- A new one's first week is the Monday to Sunday that holds its first night. Moving that night
  afterwards doesn't shift its weeks.
- Its form gives each affected child's overnights and longest stretches away, now and afterwards, for
  the first night's year and the next, and for the year that a moved first night leaves. It gives the
  earliest night before today that would move, and the nights that would leave an agreed swap's stay,
  in any year. It can still be saved.
- The original is still edited in place, and a later pattern is removed at once, as a holiday is.
  Neither shows those figures first, and Undo reverses both.
- A new child gets all of the first child's patterns. **Same as Mia** puts all of hers in place of all
  of that child's.
- The form saves nothing, and says so, if another tab has changed an affected child's patterns, or
  has added, removed or renamed such a child. Any other change there doesn't stop it.
- A holiday or break can be shared in turns of 1 to 28 nights, counted from its first night each year
  and on through New Year. The last may be short. The parent who begins alternates by year, or is
  always the same. They're holiday nights, and a higher holiday or a swap doesn't shift them.

## Holidays around New Year

- A turn can begin outside the year that it stands for, as when it's counted back from January. All
  its dates then carry their years, in the form and in the list. So does a half or a turn within a
  break that begins after New Year. Dates with no year always begin in the year that they're under.
- A year's list has that year's turn, and any other that begins in it, in date order.
- Where the form or a link's differences ask or say whose turn a year is, they name its first night
  instead, if that's in another year.
- Where two years' dates overlap, both show those nights with the parent whom the calendar gives them.

## Stepping a suggestion

- **Earlier** and **Later** move all of one suggestion's nights together, by the fewest whole weeks at
  which every one can be given back. They keep their weekdays, gaps, children and parent. With nowhere
  to go, the button is disabled. A step one way and then the other brings back the same dates.
- A night can be given back if it's after today, the pattern gives it to the other parent, and no
  holiday, agreed stay or night of the proposal has it. It also has to be in the years that the panel
  names, since the count is restored over those. So a step never goes beyond those years.
- A heading says "(moved)" while it's off its first dates. It keeps its label, though other dates may
  have more handovers or a longer stay. The line below the dates says what they come to.
- A suggestion is previewed on the calendar when the pointer or the focus comes to it, or it's
  stepped, and until either leaves. So keyboard and touch show each step too. If the button that has
  the focus becomes disabled, the focus goes to the pair, and another press does nothing.
- The figures "if agreed" never count a suggestion until it's added. They do follow a drag.
- Steps aren't saved or undone, and change neither the proposal nor the calendar. Changing the
  proposal's nights or the agreement, in any tab, opening another proposal or reloading starts the
  suggestions afresh. Renaming the proposal or going to another screen doesn't.
- At midnight a suggestion keeps its steps, unless its first dates change or a night that it shows is
  no longer after today.

## Links and files

- The question before replacing says how each difference stands in mine and in theirs. Below that
  are each child's overnights, now and after replacing, for this year and next, where they'd change.
- Children are matched by name, as the form compares names, whenever and in whatever order they were
  added. Their own holidays, swapped nights and proposals go with the name. A renamed child is listed
  as one who's only in mine and one who's only in theirs.
- Later patterns match if they have the same first nights and would give the same homes for ever, in
  whatever order they were entered. One whose first night has moved is listed as one that's only in
  mine and one that's only in theirs.
- A holiday is listed as changed if it has the same name in both, or differs only in its name. Any
  other is listed as only in one copy. The order names just the holidays that have passed another.
- A copy that has the parents the other way round doesn't match. Its patterns, holidays, swaps and
  overnights are compared by the parents' names.
- A link or file is refused, with the form's reason, if the form would refuse its parents' or its
  children's names. A calendar that's already saved with such names still opens, and matches no link
  until someone is renamed.
- Nights that a hand-edited link has for a child who isn't in it are ignored.

## Where the brief was silent

- A night is dated by its evening, and whoever has it collects from school that day. School days are
  Monday to Friday, unless a holiday closes the school. There are no times of day.
- "The earlier count" is the total for the calendar year or years that the proposal touches. If
  they have too few nights left, make-up nights go on as far as the end of next year, or of the year
  after the proposal's last if that's later, and the page names the years. If there still aren't
  enough, it names the last year that was searched.
- A drag sends its nights to the home that its first night isn't in. It takes them back instead if it
  begins on a proposed change, or crosses one and has every night at one home already.
- Dragged nights that were at that home already aren't marked or listed. If the calendar changes
  under them, a proposal lists them as changes, while an agreed swap lets them follow the calendar.
- Parents may propose swapping a holiday, and the summary says so. A school break in which the
  regular pattern continues is nobody's holiday, so it can supply make-up nights.
- A holiday that runs over New Year keeps one turn throughout. A split one gives its odd night to
  the first half. The ready-made holidays have typical US dates, so check them against your own.
- A holiday that has only hand-entered dates goes by the year of each first night, and not by turn.
  So breaks that begin on 30 December 2026 and 1 January 2028 go to the same parent. If the parent who
  begins it alternates, the form warns when two in a row would begin with the same one, and suggests
  "A fixed date" with exact dates instead. It can still be saved.
- **Reopen** asks first. It names the swap, and lists the nights that would move or says that none
  would.
- The changes for siblings go by each two children, so one night can both part two and bring two
  together. With three or more children, each line names its two. A suggestion's "siblings apart"
  counts each night on which any two are newly parted, once, and the fewest of those comes before any
  other aim. The year's figure and its marks count the nights when they aren't all in one home.
- A stretch that crosses New Year counts in full, up to 130 nights beyond the year.
- If another tab has changed the calendar meanwhile, **Mark as agreed**, **Reopen**, **Replace mine**,
  adding make-up nights and changing a name, pattern or holiday do nothing, and say so. An open
  holiday form can still be saved, unless that holiday was changed or its child has gone.
- A chosen child counts as gone if another tab has removed or renamed them, or has opened a calendar
  that has them in another place. A rename can't be told from another child taking their place. A form
  then saves nothing and says why, and a holiday's lets you choose again. A drag or a day's form
  proposes nothing until you choose whose nights it moves, which is also so if Undo or Redo takes the
  chosen child away.
- The original pattern reaches back to 2000, so changing it changes past counts too.
- Make-up dates have their years when the count is restored over more than one. A summary's handovers
  have theirs when its nights and handovers aren't all in one year.
- In a contrast theme (forced colors), the calendar uses the theme's own colors. The first parent's
  nights are solid and the other's hollow, a proposed night is striped, and a holiday has a box.
- Under a month, a break that keeps the regular pattern names no parent, even for a swapped night. A
  holiday that gives its nights to a parent lists a swapped one with the parent who now has it.

## Known limits

- The handovers' search finds nothing if it has a weekday in it. "5 Mar" finds a row, and "Fri 5 Mar"
  doesn't.
- The arrow keys on an original pattern's Length save each length on the way, which can change its
  nights.
- A summary's school collections, stretches and lines about siblings have no years.
- A revised proposal that comes in a link leaves the old one beside it. A reload opens the newest
  proposal, and not the one that was open.
- A new holiday can break up an agreed stay with no warning. Removing a child can free a sibling's
  agreed stay for make-up nights.
- Two years' dates for one holiday can overlap with no warning.
- If the saved calendar can't be read, the first change replaces it without asking.

## The code

In site/src, `rules` has the plain functions and their claims, `words` turns their answers into
sentences, `state` has the vars, and `views` draws them. Tests sit beside what they test. In `rules`,
`tally`, `changes` and `promises` are only for proofs.

It uses Stet's look, icons, tabs, dialogs, menus, toasts, tooltips, shortcuts, floating panel, file
button, undo, data table, and sortable list with its dragging. It leaves these parts:

- The data table's grid, and list_keys, since a calendar's days aren't rows of records or one list.
- The data table, for the differences, since it pages its rows or draws only those in view, and they
  have to be read through in one scroll with the overnights. A later pattern's form uses the same
  rows for its few figures. The diff view compares text, not terms.
- The combobox's MultiSelect, since children's names are typed once and have no options to pick from.
- Panes, since the page scrolls as a whole and its side panel needs no resizing.
