import ../words/row { Row }

// Each row's two sides, under these labels.
pub view Rows(rows: List<Row>, before: Str, after: Str) {
  <ul>
    for i, row in rows key i {
      <li>
        <h4>{row.topic}</h4>
        <dl><dt>{before}</dt><dd>{row.before}</dd><dt>{after}</dt><dd>{row.after}</dd></dl>
      </li>
    }
  </ul>
}
