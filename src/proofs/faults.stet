// What a FreezeWatch knows of the lines that it has seen.
part of faults

spec fn length(run: Freeze?) -> Int {
  if run is some(found) { found.lines.count } else { 0 }
}

spec fn FreezeWatch.has_seen(self, lines: [Seen], output: Int, outputs: Int) -> Bool {
  @has_followed(levels_of(lines, output, outputs))
}

// `levels` has the output's only value on each line, or none where its samples differed.
spec fn FreezeWatch.has_followed(self, levels: [u8?]) -> Bool {
  opaque

  steady_from = levels.size - length(@steady)
  ends_with(levels, @steady)
    and @is_opening == (steady_from == 0)
    and (if @is_opening {
      @opening is none
    } else {
      begins_with(levels, @opening) and length(@opening) <= steady_from
    })
    and @frozen.is_empty() != has_long_run(levels, length(@opening), steady_from)
}

// These say that `run` is the whole of the steady run at one end.
spec fn ends_with(levels: [u8?], run: Freeze?) -> Bool {
  found = run else return levels.size == 0 or levels[levels.size - 1] is none
  from = levels.size - found.lines.count
  found.lines.count > 0
    and is_run(levels, from, levels.size, found.value)
    and (from == 0 or levels[from - 1] != some(found.value))
}

spec fn begins_with(levels: [u8?], run: Freeze?) -> Bool {
  found = run else return levels.size > 0 and levels[0] is none
  0 < found.lines.count < levels.size
    and is_run(levels, 0, found.lines.count, found.value)
    and levels[found.lines.count] != some(found.value)
}
