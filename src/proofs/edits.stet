part of edits

spec fn is_spanned(spans: [Span], line: Int) -> Bool {
  any span in spans { span.has(line) }
}

// The spans are in order, and none is empty or meets another.
spec fn are_apart(spans: [Span]) -> Bool {
  (every span in spans { span.start < span.end }) and every j in 0..spans.size {
    every i in 0..j { spans[i].end < spans[j].start }
  }
}

spec fn size_of(spans: [Span]) -> Int { spans.sum(span => span.size()) }

// The areas have just the lines that the list names in this file.
spec fn EditList.is_done(self, areas: [Area], file: Size) -> Bool {
  every line: Lines {
    is_removed(areas, file, line) == is_named(@edits_of(file).removed, line)
      and is_inserted(areas, file, line) == is_named(@edits_of(file).inserted, line)
  }
}

// `after` is `before`, and then the areas that these spans make in a file.
spec fn adds_areas(
  before: [Area],
  after: [Area],
  file: Int,
  removed: [Span],
  inserted: [Span],
) -> Bool {
  before.size <= after.size
    and after[..before.size] == before
    and are_in_step(after)
    and (every at in before.size..after.size { after[at].file == file })
    and growth_before(after, after.size, file) == size_of(inserted) - size_of(removed)
    and (every line: Int { is_removed(after, file, line) == is_spanned(removed, line) })
    and (every line: Int { is_inserted(after, file, line) == is_spanned(inserted, line) })
}

proof fn sizes_follow(
  before: [Area],
  after: [Area],
  old_lines: [Lines],
  lines_before: [Lines],
  lines: [Lines],
  file: Size,
  removed: [Span],
  inserted: [Span],
) {
  require have_sizes(before, old_lines, lines_before), every area in before { area.file < file }
  require adds_areas(before, after, file, removed, inserted)
  require file < lines_before.size, lines.size == lines_before.size
  require every other in 0..lines.size { other == file or lines[other] == lines_before[other] }
  require lines[file] == lines_before[file] - size_of(removed) + size_of(inserted)
  require every line: Int {
    if is_spanned(removed, line) { line < lines_before[file] }
  }

  require every line: Int {
    if is_spanned(inserted, line) { line < lines[file] }
  }

  claim have_sizes(after, old_lines, lines)

  if after.size > before.size {
    last = after[after.size - 1]
    prove is_removed(after, file, last.removed.end - 1)
      or is_inserted(after, file, last.inserted.end - 1)
  }
}

// An old line is the same as at most one new line, and a new line as at most one old line.
pub proof fn lines_pair_off(
  areas: [Area],
  file: Int,
  from: Int,
  to: Int,
  other_from: Int,
  other_to: Int,
) {
  claim if is_same_line(areas, file, from, to) and is_same_line(areas, file, other_from, other_to) {
    (from == other_from) == (to == other_to)
  }

  survivors_grow(areas, file, min(from, other_from), max(from, other_from))
}

proof fn survivors_grow(areas: [Area], file: Int, low: Int, high: Int) {
  claim if 0 <= low < high and not is_removed(areas, file, low) {
    old_survivors(areas, file, low) < old_survivors(areas, file, high)
  }

  claim if 0 <= low < high and not is_inserted(areas, file, low) {
    new_survivors(areas, file, low) < new_survivors(areas, file, high)
  }
}

proof fn survivor_has_place(areas: [Area], file: Int, from: Lines, end: Lines) {
  require not is_removed(areas, file, from),
    old_survivors(areas, file, from) < new_survivors(areas, file, end)
  claim any to in 0..end { is_same_line(areas, file, from, to) }

  if old_survivors(areas, file, from) < new_survivors(areas, file, end - 1) {
    survivor_has_place(areas, file, from, end - 1)
  }
}

spec fn is_in_step(areas: [Area], file: Int, from: Int, to: Int) -> Bool {
  old_survivors(areas, file, from) == new_survivors(areas, file, to)
}

proof fn survivors_keep_step(areas: [Area], file: Int, from: Lines, to: Lines, count: Lines) {
  require is_in_step(areas, file, from, to)
  require every line in from..from + count { not is_removed(areas, file, line) }
  require every line in to..to + count { not is_inserted(areas, file, line) }
  claim is_in_step(areas, file, from + count, to + count)

  if count > 0 { survivors_keep_step(areas, file, from, to, count - 1) }
}

proof fn area_is_in_step(areas: [Area], at: Size) {
  require are_in_step(areas), at < areas.size

  spec area = areas[at]
  claim is_in_step(areas, area.file, area.removed.end, area.inserted.end)

  if at > 0 and areas[at - 1].file == area.file {
    area_is_in_step(areas, at - 1)
    (from, to) = (areas[at - 1].removed.end, areas[at - 1].inserted.end)
    survivors_keep_step(areas, area.file, from, to, area.removed.start - from)
  } else {
    survivors_keep_step(areas, area.file, 0, 0, area.removed.start)
  }

  prove every line in area.removed.start..area.removed.end { is_removed(areas, area.file, line) }
  prove old_survivors(areas, area.file, area.removed.end)
    == old_survivors(areas, area.file, area.removed.start)
  prove new_survivors(areas, area.file, area.inserted.end)
    == new_survivors(areas, area.file, area.inserted.start)
}

// Looks back from `end` for the file's last area.
proof fn file_is_in_step(
  areas: [Area],
  old_lines: [Lines],
  new_lines: [Lines],
  file: Size,
  end: Size,
) {
  require are_in_step(areas), have_sizes(areas, old_lines, new_lines), file < old_lines.size
  require end <= areas.size, every at in end..areas.size { areas[at].file != file }
  claim is_in_step(areas, file, old_lines[file], new_lines[file])

  if end > 0 and areas[end - 1].file == file {
    area_is_in_step(areas, end - 1)
    (from, to) = (areas[end - 1].removed.end, areas[end - 1].inserted.end)
    survivors_keep_step(areas, file, from, to, old_lines[file] - from)
  } else if end > 0 {
    file_is_in_step(areas, old_lines, new_lines, file, end - 1)
  }
}
