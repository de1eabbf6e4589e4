// Writes a made-up project as the first version of the program did, a bit at a time.
import bytes { Bytes }
import crc
import ./model

data File { path: Text, lines: Int }
data Test { name: Text, time: Duration }
data Catalog is Bytes { files: List<File>, tests: List<Test> }

pub fn map_of(project: model.Project) -> List<u8> {
  recorded = project.files.filter(file => not file.is_created)
  files = recorded.map(file => File { path: file.path, lines: file.removed.size })
  var map = copy "COVMAP1\n".bytes, page_number = u32(0)
  for band in project.tests.chunks(64) {
    var bits = List.filled(files.sum(file => file.lines).ceil_div(64) * 512, u8(0))
    for lane, each in band {
      for line, ran in each.ran.flatten() {
        if ran {
          bits[line / 64 * 512 + 8 * lane + line % 64 / 8] |= u8(1) << (line % 8)
        }
      }
    }

    for page in bits.chunks(256 * 512) {
      map.extend(page)
      map.put_le32(crc.crc32c(page_number, page))
      page_number += 1
    }
  }

  tests = project.tests.map(each => Test { name: each.name, time: each.seconds * 1s })
  catalog = bytes.encode(Catalog { files, tests })
  concat([map, catalog, u64(catalog.size).le_bytes(), crc.crc32c(0, catalog).le_bytes()])
}
