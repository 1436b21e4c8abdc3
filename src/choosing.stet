// Decides which frames are saved, and what's said of each.
import ./assembly { IncompleteRows }
import ./inspection { Inspection }
import ./report
import ./spans { Span }

pub data Choice { rows: Span? = none, only_flawed: Bool = false }

pub data RowsPastEnd { last_row: Size }

spec fn Choice.wants(self, frame: Int, found: Inspection) -> Bool {
  framing = found.framing()
  0 <= frame < framing.count()
    and (if @rows is some(asked) {
      any row in asked.start..asked.end { framing.shows(frame, row) }
    })
    and (not @only_flawed or found.is_flawed(frame))
}

pub fn Choice.frames(self, found: Inspection) -> report.Frames {
  claim fails == (@rows is some(rows) and rows.start >= found.framing().picture_rows)
  claim if succeeds {
    result.assembly == found.report and result.count == found.framing().count()
  }

  // It has each frame that's wanted, once and in order, and no others.
  claim if succeeds {
    (every number: Int {
      (any frame in result.saved { frame.number == number }) == @wants(number, found)
    }) and every i in 1..result.saved.size { result.saved[i - 1].number < result.saved[i].number }
  }

  // A frame's number alone decides its rows and its flaws.
  claim if succeeds {
    every frame in result.saved {
      frame.rows == found.framing().rows(frame.number)
        and found.are_flaws_of(frame.flaws, frame.number)
    }
  }

  framing = found.framing()
  last_row = framing.picture_rows - 1
  asked = @rows else Span.inclusive(0, last_row)
  if asked.start > last_row { fail RowsPastEnd { last_row } }
  numbers = framing.frames_with(asked)
  var saved = List<report.Frame>()
  for number in numbers.start..numbers.end {
    invariant every other: Int {
      (any frame in saved { frame.number == other }) == (other < number and @wants(other, found))
    }

    flaws = found.flaws(number)
    if @only_flawed and flaws.is_empty() { continue }
    rows = framing.rows(number)
    incomplete = count_incomplete(found.report.incomplete, rows)
    saved.push(report.Frame { number, rows, incomplete, flaws })
  }

  report.Frames { assembly: found.report, count: framing.count(), saved }
}

fn count_incomplete(runs: [IncompleteRows], rows: Span) -> Size {
  from = runs.partition_point(run => run.rows.end <= rows.start)
  to = runs.partition_point(run => run.rows.start < rows.end)
  runs[from..to].sum(run => run.rows.intersection(rows).size())
}
