import ../words/occurrences { Line }

// A holiday's nights under one year, and who has them.
pub view HolidayLines(lines: [Line], year: Int) {
  <div class="holiday-lines">
    if lines.is_empty() { "No dates in {year}" }
    for i, line in lines key i {
      <div>
        if line.home is some(home) { <span class="dot home-{home.name}"></span> }
        {line.text}
      </div>
    }
  </div>
}
