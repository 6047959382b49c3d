# Two Homes Calendar

A parenting calendar that shows what an agreement means for the actual year. It lays holidays and
agreed swaps over each child's regular pattern, and shows where they sleep, who collects them from
school, their overnights, their longest stretch away from each parent, and when siblings are apart.

It's a web page with no server, written in Stet. Stet's pages are experimental, and this one has
only been tried in Chromium.

    stet run --watch    # serves it at http://127.0.0.1:8080
    stet release        # writes the site to site/dist
    stet prove --thorough && stet test --thorough --scripts

## Using it

1. The page opens on an example family. Choose **Set up your own**, and then, under **Agreement**,
   adjust each child's pattern and add holidays and school breaks.
2. **Drag across nights** to propose a swap, and over them again to take it back. On a phone, hold a
   night first. You can also click a day, or reach it with the arrow keys, and propose from there.
3. The panel lists the handovers that the swap creates and removes, and offers **make-up nights**.
4. **Summary** gives a neutral sheet to print or copy. **Mark as agreed** makes the swap count.

The calendar is kept in your browser. **Share** puts a copy in a link for the other parent, saves a
backup, or exports the year's handovers. Opening a link adds its proposals to yours if the agreed
parts match, and otherwise asks before it replaces anything. The two copies aren't kept in step.

## The rules, and what's proved

| Rule | What's proved | Where |
|-|-|-|
| Each child has exactly one home each night | Every child gets one home for every date, and no night is counted for both parents or for neither. | `agreement`, `timeline` |
| Holidays override the pattern without shifting it | The latest agreed swap wins, then the highest holiday that gives the night to a parent. Any other night follows the pattern, which repeats by date alone. The turns of an alternating holiday go to different parents in consecutive years. | `agreement`, `pattern`, `holiday` |
| A proposal changes nothing until it's agreed | Making, changing, renaming, importing or discarding a proposal leaves the agreement as it was. Agreeing puts each proposed night where it was proposed, and moves no other. | `plan`, `stroke`, `exchange` |
| Make-up nights restore the count, and take nobody's holiday | Each suggestion gives every child their earlier count with each parent, over the years that it names. It keeps the proposed nights, and adds only nights after today that no holiday or agreed swap has decided for that child. | `make_up`, `suggestions` |

Those files are in site/src/rules. Finding a night's home is proved never to panic. The other claims
hold whenever their code returns.

**Only tested:** the dates on which a holiday falls, and which year's turn a night belongs to; that
make-up nights are found when there are some, and which are offered; handovers, school collections,
stretches away and nights apart; the summary's words; links and files; and all that the page draws,
and does when it's used.

## Where the brief was silent

- A night is dated by its evening, and whoever has it collects from school that day. School days are
  Monday to Friday, unless a holiday closes the school. There are no times of day.
- "The earlier count" is the total for the calendar year or years that the proposal touches. If
  they have too few nights left, make-up nights go on into a later year, and the page names the years.
- Parents may propose swapping a holiday, and the summary says so. A school break in which the
  regular pattern continues is nobody's holiday, so it can supply make-up nights.
- A holiday that runs over New Year keeps one turn throughout. A split one gives its odd night to
  the first half. The ready-made holidays have typical US dates, so check them against your own.
- A stretch that crosses New Year counts in full, up to 130 nights beyond the year.
- A pattern applies to every year from 2000 to 2099, so changing it changes past counts too.

## The code

In site/src, `rules` has the plain functions and their claims, `words` turns their answers into
sentences, `state` has the vars, and `views` draws them. Tests sit beside what they test.

It uses Stet's look, icons, tabs, dialogs, menus, toasts, tooltips, shortcuts, floating panel, file
button, undo, data table, and sortable list with its dragging. It leaves these parts:

- The data table's grid, and list_keys, since a calendar's days aren't rows of records or one list.
- The combobox's MultiSelect, since children's names are typed once and have no options to pick from.
- Panes, since the page scrolls as a whole and its side panel needs no resizing.
