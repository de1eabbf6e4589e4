// Reads an edit list's file, whose entries (edits.stet) may be between `from` and `to`
// (frame.stet).
import io
import ./edits { EditList, Revision }
import ./frame { Frame }
import ./line_reader { LineReader }
import ./map_file { MapFile }
import ./syntax { Mistake }

pub fn read_revision(path: Path, map: MapFile) -> Revision {
  claim if succeeds and map.version is not none { result.from == map.version }
  claim if succeeds and result.from is not none { result.to is not none }

  file = io.open(path)
  var reader = LineReader.open(file), lines: Size = 0
  var frame = Frame.open_for(map.version, :edit_list, edit reader, file, edit lines)
  var list = EditList(map.sources), first_edit: Size? = none
  while reader.has_line(file) {
    frame.read_line(edit reader, file, edit lines, entry => {
      list.add(entry)
      first_edit = first_edit else entry.line_number
    })
  }

  frame.finish(lines)
  if first_edit is some(line_number)
      and frame.version is some(from)
      and frame.next_version == from {
    fail Mistake { line_number, message: "`from` and `to` are both `{from}`, but there are edits" }
  }

  list.finish(frame.version, frame.next_version)
}
