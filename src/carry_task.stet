// Works out what carrying a map takes: a plan for each edited file, and the parts to be read.
import ./edit_file { EditFile }
import ./edits { Revision }
import ./map_file { MapFile, Part }
import ./pages { file_bit, group_files }
import ./plan { Plan }

const part_bytes = 128 << 10

// Which files of a group are edited, and the plan for each of those in order.
pub data Group { files: u32 = 0, plans: List<Plan> = [] }

// All that the cores share. A page that's in no part is copied, or left unread unless it `saves`.
pub data Task {
  map: read MapFile,
  edits: read EditFile,
  groups: List<Group>,
  parts: List<Part>,
  saves: Bool,
}

pub fn Task.new(map: MapFile, edits: EditFile, saves: Bool) -> Task {
  groups = plan_groups(map, edits.revision)
  reads_all = saves and not map.can_copy_pages()
  parts = map.parts(part_bytes, group => reads_all or groups[group].files != 0)
  Task { map, edits, groups, parts, saves }
}

// Created files have no rows, and so need no plan. Nor does any file if there are no tests.
fn plan_groups(map: MapFile, revision: Revision) -> List<Group> {
  (lines, areas) = (map.sources.lines, revision.areas[..])
  var groups = List.filled(lines.size.ceil_div(group_files), Group {}), first: Size = 0
  while first < areas.size {
    invariant first == 0 or first >= areas.size or areas[first - 1].file < areas[first].file

    file = areas[first].file
    end = first + (areas[first..].find_where(area => area.file != file) else areas.size - first)
    if file >= lines.size or map.tests.count() == 0 { break }
    edit group = groups[file / group_files]
    group.files |= file_bit(file)
    group.plans.push(Plan(areas, file, first, end, lines[file]))
    first = end
  }

  groups
}
