import ../words/comparison { Row }

// Each row's two sides, under these labels.
pub view Rows(rows: List<Row>, mine: Str, theirs: Str) {
  <ul>
    for i, row in rows key i {
      <li>
        <h4>{row.topic}</h4>
        <dl><dt>{mine}</dt><dd>{row.mine}</dd><dt>{theirs}</dt><dd>{row.theirs}</dd></dl>
      </li>
    }
  </ul>
}
