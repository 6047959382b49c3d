// A proposal in plain sentences. They say what would happen, and never who asked, gains or loses.
import ../rules/agreement { Parents }
import ../rules/days { Span }
import ../rules/handover { Handover }
import ../rules/impact { Collection, Impact, Siblings, Stretch }
import ../rules/pattern
import ../rules/review { Count, Review }
import ./dates
import ./phrases { alphabetical, block_line, listed }

pub table Topic     | heading: Str {
  nights            | "Nights that would change"
  holidays          | "Holidays affected"
  overnights        | "Overnights"
  added_handovers   | "New handovers"
  removed_handovers | "Handovers no longer needed"
  school            | "Changed school collections"
  time_away         | "Longer stretches away"
  siblings          | "Changes for siblings"
}

pub data Section { key heading: Text, lines: List<Text> }
pub data Summary { heading: Text, introduction: Text, sections: List<Section>, signers: List<Text> }

pub fn Summary.new(parents: Parents, title: Str, review: Review, today: Int) -> Summary {
  signers = alphabetical(parents).map(home => "{parents.name(home)}")
  sections = Topic.all.map(topic => {
    found = lines(topic, parents, review)
    Section { heading: topic.heading, lines: if found.is_empty() { ["None"] } else { found } }
  })

  Summary {
    heading: if title.is_empty() { "Proposed change" } else { "Proposed change: {title}" },
    introduction: "Prepared for {listed(signers)} on {dates.full(today)}. Nothing changes until both agree. A night is dated by the evening on which it begins.",
    sections,
    signers,
  }
}

pub fn Summary.plain_text(self) -> Text {
  var text = "{@heading}\n{@introduction}\n"
  for section in @sections {
    text.add("\n{section.heading}\n")
    for line in section.lines { text.add("- {line}\n") }
  }

  text
}

pub fn lines(topic: Topic, parents: Parents, review: Review) -> List<Text> {
  effect = review.impact
  has_years = spans_years(effect)
  match topic {
    :nights => effect.blocks.map(it => block_line(parents, it))
    :holidays => effect.holidays
    :overnights => review.counts.map(it => count_line(parents, it))
    :added_handovers => effect.added.map(it => handover_line(parents, it, has_years))
    :removed_handovers => effect.removed.map(it => handover_line(parents, it, has_years))
    :school => effect.collections.map(it => collection_line(parents, it))
    :time_away => effect.stretches.map(it => stretch_line(parents, it, review.searched))
    :siblings => sibling_lines(effect.parted, review.children, "in different homes")
      + sibling_lines(effect.reunited, review.children, "no longer apart")
  }
}

fn count_line(parents: Parents, count: Count) -> Text {
  shares = alphabetical(parents).map(home => {
    (before, after) = (count.before.of(home), count.after.of(home))
    "{after} with {parents.name(home)} ({if before == after { "unchanged" } else { "now {before}" }})"
  })

  "{listed(count.children)} in {count.year}: {shares.join(", ")}"
}

// The handovers take their year from the nights above them, unless there's more than one.
fn spans_years(effect: Impact) -> Bool {
  dated = effect.blocks.flat_map(it => [it.span.first, it.span.last])
    + (effect.added + effect.removed).map(it => it.day)
  dated.any(day => days.year_of(day) != days.year_of(dated[0]))
}

fn handover_line(parents: Parents, handover: Handover, has_year: Bool) -> Text {
  day = if has_year { dates.full(handover.day) } else { dates.short(handover.day) }
  "{day}: {phrases.trip(parents, handover)}"
}

fn collection_line(parents: Parents, collection: Collection) -> Text {
  "{dates.short(collection.day)}: {parents.name(collection.by)} collects {listed(collection.children)}"
}

fn stretch_line(parents: Parents, stretch: Stretch, searched: Span) -> Text {
  who = "{listed(stretch.children)} away from {parents.name(stretch.from)}"
  when = if stretch.span.is_inside(searched) { ", {dates.brief_span(stretch.span)}" } else { "" }
  "{who} for {phrases.stretch_length(stretch.span, searched)}{when}"
}

// A line for each run of nights, by date. Two children need no names if there are no others.
fn sibling_lines(found: [Siblings], names: [Text], change: Str) -> List<Text> {
  found
    .flat_map(it => {
      who = if names.size > 2 { "{names[it.one]} and {names[it.other]} " } else { "" }
      days.runs_of(it.nights).map(run => (run.first, "{dates.brief_span(run)}: {who}{change}"))
    })
    .sorted_by(it => it.0)
    .map(it => it.1)
}
