// One line of the pattern, with the numbers that matter picked out.
import ../reading/writer
import ../rules/pattern { Pattern }
import ../rules/rows { Span }

// The numbers for `size` are bold, and those of the `marked` figures are highlighted as well.
pub view LineText(text: Str, line: Size, pattern: Pattern, size: Size, marked: [Size] = []) {
  <span class="line-text">
    for i, run in writer.runs(text, line, pattern) key i {
      is_marked = run.figure is some(figure) and marked.has(figure)
      if run.size is some(other) and other != size {
        <span class="other-size">{run.text}</span>
      } else if is_marked {
        <mark>{run.text}</mark>
      } else if run.size is not none {
        <b>{run.text}</b>
      } else {
        {run.text}
      }
    }
  </span>
}

pub view UnreadText(text: Str, span: Span?) {
  <span class="line-text">
    if span is some(part) and part.start < part.end {
      {text[..part.start]}
      <mark class="unread">{text[part.start..part.end]}</mark>
      {text[part.end..]}
    } else {
      {text}
    }
  </span>
}
