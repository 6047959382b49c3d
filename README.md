# Two Homes Calendar

This parenting calendar shows separated parents what their agreement means for the actual year. It
lays holidays and agreed swaps over each child's regular pattern. It shows where the children sleep,
who collects them from school, their overnights, their longest stretch away from each parent, and when
siblings are apart.

It's a web page with no server, and it keeps the calendar in your browser. It's written in Stet, whose
pages are experimental, and it has only been tried in Chromium. Run these in the project's folder:

    stet run --watch    # serves it at http://127.0.0.1:8080
    stet release        # writes the site to site/dist
    stet prove --thorough && stet test --thorough --scripts

## An example: swap a weekend

Suppose that today is Monday 1 March 2027, and Sam would like the children on 9 and 10 April.

1. **Set up the family.** The page first opens on an example family, so choose **Set up your own**. (If
   you have a calendar already, choose **Share** and then **New calendar**, which replaces it.) Enter
   `Alex` as your name, `Sam` as the other parent's and `Mia, Leo` as the children. Choose **Alternate
   weekends**, and then **Create calendar**. You're now under **Agreement**, where you could adjust
   the patterns and add holidays. Each child has 313 nights with Alex and 52 with Sam.
2. **Propose the swap.** Choose **Year**, and drag from Friday 9 April to Saturday 10 April. On a
   phone, hold the first night before you drag. You can also click a day, or reach it with the arrow
   keys, and propose from its form. The panel shows two new handovers, and that each child would have
   311 nights with Alex and 54 with Sam.
3. **Add make-up nights.** Under **Few handovers**, the panel suggests "Fri 2 – Sat 3 Apr with Alex".
   Press its **Later**, which moves that to "Fri 16 – Sat 17 Apr with Alex", and then its **Add**.
4. **Read the summary.** Choose **Summary** for a neutral sheet to print or copy. Among its lines are:

       Fri 9 Apr to Sat 10 Apr 2027 (2 nights): Mia and Leo with Sam
       Fri 16 Apr to Sat 17 Apr 2027 (2 nights): Mia and Leo with Alex
       Mia and Leo in 2027: 313 with Alex (unchanged), 52 with Sam (unchanged)

5. **Agree.** Close the summary, and choose **Mark as agreed** and then **Yes, it's agreed**. The two
   weekends change places on the calendar, and the swap is listed under "Agreed swaps".

**Share** then puts a copy in a link for the other parent, saves a backup, or exports the year's
handovers to a calendar app.

Three things in the example depend on today's date:

- A new pattern begins on this week's Monday, so in every other week Sam has 9 and 10 April 2027
  already. If so, press **Start a week later** for each child at the end of step 1.
- Make-up nights are always after today, so the suggestions are different from 2 April 2027 onward.
- The page opens on the current year, and the summary and the agreed swap carry today's date.

## What is proved, and what is only tested

Stet's prover has checked these promises for every input:

- Each child has exactly one home each night, and no night counts for both parents or for neither.
- Holidays override the pattern without shifting it, and a change of pattern moves only its own nights.
- A proposal changes nothing until it's agreed, and agreeing moves just the nights that were proposed.
- Make-up nights restore the count and take nobody's holiday, wherever they've been stepped to.
- The summary's nights, counts, collections, handovers and changes for siblings are just those that
  agreeing would change.
- No edit leaves a calendar that fails the checks that are made when it's opened again.

The proofs stop at the answers that the rules work out. All that the page draws, all its wording, and
that each control passes the right values to the rules are only tested. So is the example above.
Generated families and holidays are used to compare the page's answers with a plain look at the
calendar. Each subject below says exactly which of its rules are proved.

Finding a night's home is proved never to panic. The other claims hold whenever their code returns,
and those about the page's controls rest on Stet's experimental model of a page. The proofs about
lists and links tell children apart by name, and it's only tested that a name can't be used twice.

## The rules

### Nights

A night is dated by its evening, and whoever has it collects from school that day. There are no times
of day. It's proved that the latest agreed swap decides a night, and then the highest holiday that
gives it to a parent. Any other night follows the child's latest pattern that has begun, or else their
original, and each pattern repeats by date alone.

These are only tested:

- School days are Monday to Friday, unless a holiday closes the school.
- A stretch away that crosses New Year counts in full, up to 130 nights beyond the year.
- The year's "Siblings apart", and its marks, count the nights when the children aren't all in one home.
- In a contrast theme, the calendar uses the theme's colors. The first parent's nights are solid and
  the other's hollow, a proposed night is striped, and a holiday has a box. test/forced_colors.py
  checks that in Chromium's emulation, and no real Windows theme has been tried.

### Patterns

A child's original pattern reaches back to 2000, so changing it changes past counts too. **Add a later
pattern** changes it from any night from 2000 to 2099, for one child or for all.

These are proved:

- Adding or removing a later pattern, or changing its weeks, moves no night before its first, none from
  the next pattern's first onward, and none of a child it isn't for. Editing the original moves none
  from the first later pattern onward. None of these moves a night that a holiday or a swap decides.
- A new pattern's first week is the Monday to Sunday that holds its first night. Moving that night
  afterwards doesn't shift its weeks, and moves only nights between the two dates, unless it passes
  another pattern's first night.
- A pattern that's saved goes to each child whom it's for, and replaces none but the one that's being
  edited. A refusal changes nothing.
- For each child, the form's searches find the earliest night before today that would move, and just
  the nights that would leave an agreed swap's stay, in any year.

These are only tested:

- The form runs those searches for every affected child and swap, and warns without stopping you. It
  also gives their overnights and longest stretches away, now and afterwards, for the first night's
  year and the next, and for any year that a moved first night leaves.
- If one of its children has another pattern that begins that night, it's refused for everyone. Once
  it's saved, each child's is their own to edit or remove.
- Editing the original and removing a later pattern show no figures first, and Undo reverses both.
- A new child gets all of the first child's patterns. **Same as Mia** puts all of hers in place of all
  of that child's.

### Holidays and school breaks

A holiday's dates in one year are called its occurrence, and a turn is a stretch within a break. The
ready-made holidays have typical US dates, so check them against your own.

These are proved:

- Every night among a holiday's dates is found, and counts for the year that those dates stand for,
  even after New Year.
- An alternating holiday changes hands each year. A split one gives its first half, with any odd night,
  to one parent and the rest to the other, and they change places each year.
- A break can be shared in turns of 1 to 28 nights, counted from its first night, and only the last may
  be short. The parent who begins alternates by year, or is always the same. A swap or a higher holiday
  doesn't shift the turns.
- One child's holiday moves none of a sibling's nights. Saving or removing a holiday moves no night
  outside its old and new dates.
- The form and the list work out just an occurrence's nights, each with the parent whom this holiday
  gives it to on the calendar, even where two years' dates overlap. They don't show a higher holiday
  or a swap.

These are only tested:

- A holiday's dates are worked out from its rule or its exact dates. Where two years' dates overlap, a
  night goes by its own year's.
- A holiday that has only hand-entered dates goes by the year of each first night, so breaks that begin
  on 30 December 2026 and 1 January 2028 go to the same parent. If it should alternate, the form warns
  of that and suggests "A fixed date" with exact dates, but it can still be saved.
- A year's list has that year's occurrence and any other that begins in it, in date order.
- An occurrence can begin outside its year, as when it's counted back from January. All its dates then
  carry their years, and the form and a link's differences name it by its first night. A half or a turn
  that begins after New Year has its year too, so dates with no year begin in the year they're under.
- Under a month, a holiday lists a swapped night with the parent who now has it. A break that keeps the
  regular pattern names no parent.

### Proposals and swaps

The nights that you drag over are a stay, though some may be at that home already. Those aren't marked
or listed. If the calendar changes under them, a proposal lists them as changes, while an agreed swap
lets them follow the calendar. A proposal may include a holiday's nights.

These are proved:

- A drag moves just the nights that it crosses, for the chosen children.
- Making, changing, renaming, importing or discarding a proposal leaves the agreement and the other
  proposals as they were.
- Agreeing puts each proposed night where it was proposed, and moves no other.
- **Reopen** turns a swap back into a proposal. It puts the nights that the swap decided where they'd
  be without it, and moves no other. Those are just the nights that are worked out for its question.
  Agreeing and then reopening brings back the agreement and the proposal's nights.
- No control can add or reopen a swap until a question has been answered with yes.
- Work on names, patterns and holidays can't change a swap or a proposal. Removing a child takes their
  nights out of both, and moves none of a sibling's.

These are only tested:

- A drag sends its nights to the home that its first night isn't in. It takes them back instead if it
  begins on a proposed change, or crosses one and has every night at one home already.
- The figures "if agreed" follow a drag, but don't count a suggestion until it's added.
- Reopen's question names the swap, and lists the nights that would move or says that none would.
- Undo, Redo, **New calendar**, a link and a file can each replace the whole calendar, so they're
  outside the proofs above. Undo and Redo go back to what was there, and the others ask first. A link
  or a file doesn't ask if no readable calendar is saved.

### Make-up nights

These are proved, for a suggestion on its first dates and wherever it's been stepped to:

- Adding a suggestion and then agreeing leaves each child's total with each parent as it was, if the
  calendar doesn't change in between. The total is over the years that the panel names, so a single
  year's count may change. They're whole years, which begin with the proposal's first and hold every
  proposed and make-up night.
- A make-up night is after today, and no holiday or agreed swap has decided it for that child. It's no
  part of a stay in the open proposal or an agreed one. It can be in a break that keeps the regular
  pattern, or in a proposal that's set aside.
- "None needed" is the answer just when no child's count would change, taking all years together.
- **Earlier** and **Later** move all of a suggestion's nights by the same whole weeks, for the same
  children and to the same parent. They go to the nearest week at which every night can be given back,
  and have nowhere to go just when the years that are named have no such week left.
- A step saves nothing. One step each way brings back the same dates, so long as the calendar, the
  proposal and today's date are the same.
- **Add** adds just the nights that are worked out for the suggestion's list.

These are only tested:

- Nights are found whenever there are enough, in as few years as will do. The search begins with the
  years that the proposal touches. It goes on to the end of next year, or of the year after the
  proposal's last if that's later, and names that year if it fails. Dates have their years when more
  than one is used.
- Each suggestion begins on dates that suit its label, but keeping siblings together comes
  first. Its "siblings apart" counts each night on which any two are newly parted, once.
- A stepped suggestion says "(moved)" and keeps its label, which may no longer suit it. The line below
  its dates says what they come to, and the other suggestions stay where they are.
- A suggestion is previewed when the pointer or the focus comes to it, or it's stepped, and until
  either leaves. A button with nowhere to go is disabled, and its focus goes to the pair.
- The suggestions start afresh on a reload, on opening another proposal, or when any tab changes the
  proposal's nights or the agreement. Renaming the proposal or changing screens keeps their steps. So
  does midnight, unless a suggestion's first dates change or a night that it shows is no longer to come.

### The summary

These are proved:

- Its nights, school collections, new handovers and dropped handovers are all of those that would
  change, and no others. There's no summary just when no night would change.
- Each child has the right counts, before and after, for each year that the proposal touches.
- For each two children, it has just the nights on which they'd be parted, and just those on which
  they'd no longer be apart. So one night can both part two and bring two together.

These are only tested:

- It names the holidays that are affected, and the stretches away that would grow.
- Each item comes once and in order. With three or more children, a line about siblings names its two.
- Its handovers have their years when its nights and handovers aren't all in one year.

### Links, files and the saved calendar

The parents' two copies aren't kept in step. Opening a link or a file adds its proposals to yours if
the names, patterns, holidays and swapped nights match. Otherwise it lists the differences, and asks
before it replaces your calendar and your proposals. Making that decision is only tested.

These are proved:

- Once a link has been read, a proposal that's taken from it moves the same named children on the same
  nights as it did for its sender.
- For each child who's compared, a night is listed just when the two copies' swaps differ on it, with
  the home that each gives it. Two holidays that are paired have something listed just when they differ.
- Whatever is read is refused unless it has a child, valid dates and sound ids, which are the numbers
  that tell its children, holidays, swaps and proposals apart. No edit can make it fail that check.

These are only tested:

- The list has every difference and nothing else, and says how each stands in mine and in theirs. Below
  it are each child's overnights for this year and next, where they'd change.
- A swap's title, the day it was agreed and its nights that were at that home already aren't compared.
  So two copies can match and still offer different make-up nights.
- Children are matched by name, as the form compares names, in whatever order they were added. Their
  holidays, swapped nights and proposals go with the name. A renamed child is listed as one who's only
  in mine and one who's only in theirs.
- Later patterns match if they have the same first nights and would give the same homes for ever. One
  whose first night has moved is listed as a renamed child is.
- A holiday is listed as changed if it has the same name in both, or differs only in its name. Any other
  is only in one copy. The order names just the holidays that have passed another.
- A copy that has the parents the other way round doesn't match, and is compared by their names.
- A link or a file is refused if the form would refuse its names. A calendar that's already saved with
  such names opens, and matches no link until someone is renamed.
- A calendar comes back from its text as it was, even one from before later patterns and turns. A link
  or a file gets new ids so that they can't run out, and its nights for a child who isn't in it are
  ignored.

### Another tab

A chosen child has gone if another tab has removed or renamed them, or has opened a calendar that has
them in another place. A rename counts because it can't be told from another child taking their place,
but a change of capitals doesn't. Undo and Redo can take a chosen child away too.

These are proved:

- **Mark as agreed**, **Reopen** and **Replace mine** do nothing if the calendar is no longer the one
  that was asked about. Outside the forms, a change to a name, pattern or holiday does nothing if this
  tab hadn't yet seen the latest agreement.
- A later pattern goes only to children whom its form offered and was set to, under the same names, and
  never over patterns that have changed since the form opened.
- The check before one child's holiday is saved passes only if that child hasn't gone.

These are only tested:

- Adding make-up nights also does nothing if the calendar has changed. Every refusal says why.
- A later pattern's form is refused just when an affected child has been added, has gone or has other
  patterns. A holiday's form is refused just when that holiday has changed or its child has gone.
- A form goes on showing a chosen child who has gone, and a holiday's lets you choose again. A drag or a
  day's form proposes nothing until you choose again or the child is back, and **Remove** removes nobody.

## Known limits

- The handovers' search finds nothing if it has a weekday in it. "5 Mar" finds a row, and "Fri 5 Mar"
  doesn't.
- The arrow keys on an original pattern's Length save each length on the way, which can change its
  nights.
- A summary's school collections, stretches and lines about siblings have no years.
- A revised proposal that comes in a link leaves the old one beside it. A reload opens the newest
  proposal, and not the one that was open.
- A new holiday can break up an agreed stay with no warning. Removing a child can free a sibling's
  agreed stay for make-up nights.
- Two years' dates for one holiday can overlap with no warning.
- If the saved calendar can't be read, the first change replaces it without asking.

## The code

In site/src, `rules` has the plain functions and their claims, `words` turns their answers into
sentences, `state` has the vars, and `views` draws them. Start with `Agreement.place` in
rules/agreement.stet, which decides each night's home. In `rules`, the files `tally`, `summary_spec`,
`make_up_spec` and `promises` are only for proofs, and stay separate from the code that they check.
Tests sit beside what they test, and share helpers.tests, rules/fixtures.tests and rules/samples.tests.

The page uses Stet's look, icons, tabs, dialogs, menus, toasts, tooltips, shortcuts, floating panel,
file button, undo, data table, and sortable list with its dragging. It leaves these parts:

- The data table's grid and list_keys don't fit, since a calendar's days aren't records or one list.
- The data table isn't used for a link's differences or a later pattern's figures, since it pages its
  rows or draws only those in view, and these are read in one scroll. The diff view compares text, and
  not terms.
- The combobox's MultiSelect doesn't fit, since children's names have no options to pick from.
- Panes aren't needed, since the page scrolls as a whole and its side panel needs no resizing.
