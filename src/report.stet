// What the commands tell the operator.
import ./assembly { IncompleteRows }
import ./camera { Color }
import ./scan_file { Losses }

pub data Assembly {
  width: Size,
  height: Size,
  losses: Losses = Losses {},
  incomplete: List<IncompleteRows> = [],
}

// Color delays leave incomplete rows at the top and bottom of every picture, so those don't count.
pub fn Assembly.is_clean(self) -> Bool { @losses.is_empty() }

pub fn Assembly.text(self) -> Text {
  incomplete_rows = @incomplete.sum(run => run.last - run.first + 1)
  var text = "picture: {@width} x {@height}, with {incomplete_rows.with_noun("incomplete row", "incomplete rows")}\n"
  for lost in @losses.lines { text.add("lost: {span("line", lost.first, lost.last)}\n") }
  if @losses.damaged_records > 0 {
    text.add("damaged: {@losses.damaged_records.with_noun("record", "records")}\n")
  }

  for run in @incomplete {
    colors = Color.all.filter(color => run.missing.has(color)).map(color => color.name)
    text.add("incomplete: {span("row", run.first, run.last)}, without {colors.join(", ")}\n")
  }

  text
}

fn span(noun: Str, first: Int, last: Int) -> Text {
  if first == last { "{noun} {first}" } else { "{noun}s {first}-{last}" }
}
