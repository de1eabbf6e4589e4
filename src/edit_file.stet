// Reads an edit list's file, whose entries (edits.stet) may be between `from` and `to`
// (frame.stet). It may have the line `unchanged` in their place.
import io
import ./edits { EditList, Revision }
import ./frame { Frame }
import ./line_reader { LineReader }
import ./map_file { MapFile }
import ./syntax { Mistake, Name }

// The edits, and what the list says about them. `from` and `to` are the versions, if it names them.
pub type EditFile {
  pub readonly revision: Revision,
  pub readonly from: Name?,
  pub readonly to: Name?,
  pub readonly says_unchanged: Bool,
}

pub fn read_edit_file(path: Path, map: MapFile) -> EditFile {
  claim if succeeds and map.version is not none { result.from == map.version }
  claim if succeeds and result.from is not none { result.to is not none }
  claim if succeeds and result.revision.areas.is_empty() and result.revision.created.is_empty() {
    result.says_unchanged or (result.from is not none and result.from == result.to)
  }

  file = io.open(path)
  var reader = LineReader.open(file)
  var frame = Frame.open_for(map.version, :edit_list, edit reader)
  var list = EditList(map.sources), first_edit: Size? = none, says_unchanged = false
  while reader.has_line() {
    frame.read_line(edit reader, line => {
      if line.keyword == "unchanged" {
        if not line.rest.is_empty() { fail line.mistake("expected nothing after `unchanged`") }
        if says_unchanged { fail line.mistake("`unchanged` can come only once") }
        says_unchanged = true
      } else {
        list.add(line.entry())
        first_edit = first_edit else line.number
      }

      if says_unchanged and first_edit is not none {
        fail line.mistake("a list can't have both `unchanged` and an edit")
      }
    })
  }

  frame.finish(reader)
  if first_edit is some(line_number)
      and frame.version is some(from)
      and frame.next_version == from {
    fail Mistake { line_number, message: "`from` and `to` are both `{from}`, but there are edits" }
  }

  revision = list.finish()

  // A diff tool that dies leaves no edits either, so only the list's own word is taken for it.
  has_edits = not revision.areas.is_empty() or not revision.created.is_empty()
  names_one_version = frame.version is not none and frame.version == frame.next_version
  if not (has_edits or says_unchanged or names_one_version) {
    message = "the list has no edits, so it needs the line `unchanged` if nothing changed"
    fail Mistake { line_number: reader.last_line_number(), message }
  }

  EditFile { revision, from: frame.version, to: frame.next_version, says_unchanged }
}
