import ../state/saved

// What's lost when another calendar takes this one's place. An untouched example is no loss.
pub view ReplacementWarning() {
  live count = saved.family.proposals.size
  live rest = if @count == 0 {
    ""
  } else {
    ", and your {@count.with_noun("proposal", "proposals")}"
  }

  if not saved.is_empty {
    <p>
      <b>"This replaces the calendar that you have now{@rest}."</b>
      " Undo reverses that, until you reload or close this page, or make a change in another tab."
    </p>
  }
}
