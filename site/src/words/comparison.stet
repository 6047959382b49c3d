// How two copies differ, in words. They say what each has, and never who changed it.
import ../rules/agreement { Parents }
import ../rules/days
import ../rules/differences { Comparison, Difference, Recount, Side }
import ../rules/pattern { Home }
import ../rules/review { Overnights }
import ./dates
import ./phrases { listed }
import ./summary { alphabetical }
import ./terms

pub data Row { topic: Text, mine: Text, theirs: Text }

pub fn difference_row(compared: Comparison, difference: Difference, today: Int) -> Row {
  (mine, theirs, year) = (compared.mine, compared.theirs, days.year_of(today))
  match difference {
    :parent(home, my_name, their_name) => Row {
      topic: "{phrases.parent_label(home)}'s name",
      mine: my_name,
      theirs: their_name,
    }
    :lone_child(side, child) =>
      lone_row(side, child.name, terms.whole_child(compared.copy_of(side).parents, child, today))
    :pattern(child, other) => {
      monday = terms.monday_for_originals([child, other], today)
      is_only_one = child.later.is_empty() and other.later.is_empty()
      Row {
        topic: "{child.name}'s {if is_only_one { "pattern" } else { "original pattern" }}",
        mine: terms.routine(mine.parents, child.pattern, monday),
        theirs: terms.routine(theirs.parents, other.pattern, monday),
      }
    }
    :later_pattern(name, first, my_pattern, their_pattern) => Row {
      topic: phrases.later_pattern(name, first),
      mine: my_pattern.map(it => terms.routine(mine.parents, it, first)) else absent,
      theirs: their_pattern.map(it => terms.routine(theirs.parents, it, first)) else absent,
    }
    :schooling(child, other) => Row {
      topic: "{child.name}'s schooling",
      mine: terms.schooling(child),
      theirs: terms.schooling(other),
    }
    :lone_holiday(side, at) => {
      agreed = compared.copy_of(side)
      lone_row(side, terms.holiday_title(agreed, at), terms.whole_holiday(agreed, at, year))
    }
    :holiday(at, aspect) => Row {
      topic: "{terms.holiday_title(mine, at.mine)}: {terms.aspect_title(aspect)}",
      mine: terms.holiday_aspect(mine, at.mine, aspect, year),
      theirs: terms.holiday_aspect(theirs, at.theirs, aspect, year),
    }
    // Both orders use my titles, since two holidays may be told apart only by their numbers.
    :order(moved) => Row {
      topic: "Order of holidays",
      mine: moved.map(it => terms.holiday_title(mine, it.mine)).join(", then "),
      theirs: moved
        .sorted_by(it => it.theirs)
        .map(it => terms.holiday_title(mine, it.mine))
        .join(", then "),
    }
    :nights(run) => Row {
      topic: "Swapped nights for {listed(run.children)}, {dates.full_span(run.span)}",
      mine: swapped_to(mine.parents, run.homes.mine),
      theirs: swapped_to(theirs.parents, run.homes.theirs),
    }
  }
}

const absent = "Not in this calendar"

fn lone_row(side: Side, title: Str, details: Text) -> Row {
  topic = "{title} is only in {side.name}"
  match side {
    :mine => Row { topic, mine: details, theirs: absent }
    :theirs => Row { topic, mine: absent, theirs: details }
  }
}

fn swapped_to(parents: Parents, home: Home?) -> Text {
  home.map(it => "With {parents.name(it)}") else "Not swapped"
}

pub fn count_row(compared: Comparison, count: Recount) -> Row {
  order = alphabetical(compared.mine.parents)
  Row {
    topic: "{listed(count.children)} in {count.year}",
    mine: shares(compared.mine.parents, order, count.mine),
    theirs: shares(compared.theirs.parents, order, count.theirs),
  }
}

pub fn shares(parents: Parents, order: [Home], count: Overnights?) -> Text {
  nights = count else return absent
  order.map(home => "{nights.of(home)} with {parents.name(home)}").join(", ")
}
