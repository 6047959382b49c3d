// How two copies differ, in words. They say what each has, and never who changed it. A row
// has mine as `before`, and theirs as `after`, since theirs would replace it.
import ../rules/agreement { Parents }
import ../rules/days
import ../rules/differences { Comparison, Difference, Recount, Side }
import ../rules/pattern { Home }
import ./dates
import ./phrases { alphabetical, listed, shares }
import ./row { Row }
import ./terms

pub fn difference_row(compared: Comparison, difference: Difference, today: Int) -> Row {
  (mine, theirs, year) = (compared.mine, compared.theirs, days.year_of(today))
  match difference {
    :parent(home, my_name, their_name) => Row {
      topic: "{phrases.parent_label(home)}'s name",
      before: my_name,
      after: their_name,
    }
    :lone_child(side, child) =>
      lone_row(side, child.name, terms.whole_child(compared.copy_of(side).parents, child, today))
    :pattern(child, other) => {
      monday = terms.monday_for_originals([child, other], today)
      is_only_one = child.later.is_empty() and other.later.is_empty()
      Row {
        topic: "{child.name}'s {if is_only_one { "pattern" } else { "original pattern" }}",
        before: terms.routine(mine.parents, child.pattern, monday),
        after: terms.routine(theirs.parents, other.pattern, monday),
      }
    }
    :later_pattern(name, first, my_pattern, their_pattern) => Row {
      topic: phrases.later_pattern(name, first),
      before: my_pattern.map(it => terms.routine(mine.parents, it, first)) else absent,
      after: their_pattern.map(it => terms.routine(theirs.parents, it, first)) else absent,
    }
    :schooling(child, other) => Row {
      topic: "{child.name}'s schooling",
      before: terms.schooling(child),
      after: terms.schooling(other),
    }
    :lone_holiday(side, at) => {
      agreed = compared.copy_of(side)
      lone_row(side, terms.holiday_title(agreed, at), terms.whole_holiday(agreed, at, year))
    }
    :holiday(at, aspect) => Row {
      topic: "{terms.holiday_title(mine, at.mine)}: {terms.aspect_title(aspect)}",
      before: terms.holiday_aspect(mine, at.mine, aspect, year),
      after: terms.holiday_aspect(theirs, at.theirs, aspect, year),
    }
    // Both orders use my titles, since two holidays may be told apart only by their numbers.
    :order(moved) => Row {
      topic: "Order of holidays",
      before: moved.map(it => terms.holiday_title(mine, it.mine)).join(", then "),
      after: moved
        .sorted_by(it => it.theirs)
        .map(it => terms.holiday_title(mine, it.mine))
        .join(", then "),
    }
    :nights(run) => Row {
      topic: "Swapped nights for {listed(run.children)}, {dates.full_span(run.span)}",
      before: swapped_to(mine.parents, run.homes.mine),
      after: swapped_to(theirs.parents, run.homes.theirs),
    }
  }
}

const absent = "Not in this calendar"

fn lone_row(side: Side, title: Str, details: Text) -> Row {
  topic = "{title} is only in {side.name}"
  match side {
    :mine => Row { topic, before: details, after: absent }
    :theirs => Row { topic, before: absent, after: details }
  }
}

fn swapped_to(parents: Parents, home: Home?) -> Text {
  home.map(it => "With {parents.name(it)}") else "Not swapped"
}

pub fn count_row(compared: Comparison, count: Recount) -> Row {
  order = alphabetical(compared.mine.parents)
  Row {
    topic: "{listed(count.children)} in {count.year}",
    before: count.mine.map(it => shares(compared.mine.parents, order, it)) else absent,
    after: count.theirs.map(it => shares(compared.theirs.parents, order, it)) else absent,
  }
}
