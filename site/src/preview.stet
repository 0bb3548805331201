// What goes under a field of rows: a problem for each one that can't be read, or else a summary.
pub view Preview(problems: [Text], summary: Text?) {
  <div class="preview" role="status">
    if not problems.is_empty() {
      <ul class="danger">
        for i, problem in problems key i { <li>{problem}</li> }
      </ul>
    } else if summary is some(words) {
      <p class="alert">{words}</p>
    }
  </div>
}
