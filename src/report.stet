// The report that a cataloger reads.
import printf
import ./dating { Dating, distinct_texts }
import ./entries { Entry }
import ./readings { WorkingYears }

pub fn paragraph(entry: Entry, working: WorkingYears, dating: Dating) -> Text {
  who = if entry.painter is some(painter) { "{painter.name}, working" } else { "painter unknown," }
  heading = "{entry.id} ({who} {working.from} to {working.to}): {dating.status().title}"

  var text = "{printf.replace_control_chars(heading)}\n"
  for kept in dating.kept {
    text.add(line("fits", kept.catalog_date))
    for remark in kept.remarks { text.add(line("", remark)) }
  }

  for reason in distinct_texts(dating.unchecked) { text.add(line("unchecked", reason)) }
  for reason in distinct_texts(dating.dropped) { text.add(line("dropped", reason)) }
  text
}

fn line(label: Str, text: Str) -> Text { "  {label.pad_end(9)}  {text}\n" }
