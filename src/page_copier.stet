// Saves a map's pages in order, where some parts have been rewritten and the rest are copied.
import io
import ./map_file { Draft, MapFile, Part }
import ./pages { Page, Slab }

// `band` and `page` are the first of the map's pages that hasn't been copied or replaced.
pub type PageCopier { map: read MapFile, band: Size = 0, page: Size = 0 }

pub fn PageCopier.new(map: MapFile) -> PageCopier { PageCopier { map } }

// Adds a slab's pages in place of a part's, and copies those that come before each. A page is left
// out if the slab lacks it, or has it empty.
pub fn PageCopier.replace(
  edit self,
  part: Part,
  slab: Slab,
  edit draft: Draft,
  add: fn([u8]) fails io.Error,
) {
  @copy_bands_before(part.band, edit draft, add)
  recorded = @map.bands[part.band].pages[..]
  var next: Size = 0
  for replaced in part.pages {
    end = recorded.partition_point(page => page.group < replaced.group)
    @copy_pages(recorded[@page..end], edit draft, add)
    @page = end + 1
    if slab.pages.get(next) is some(page) and page.group == replaced.group {
      if page.size() > 0 { draft.add_page(part.band, slab, page, add) }
      next += 1
    }
  }
}

// Copies the pages after the last part.
pub fn PageCopier.finish(edit self, edit draft: Draft, add: fn([u8]) fails io.Error) {
  @copy_bands_before(@map.bands.size, edit draft, add)
}

fn PageCopier.copy_bands_before(
  edit self,
  band: Size,
  edit draft: Draft,
  add: fn([u8]) fails io.Error,
) {
  while @band < band {
    @copy_pages(@map.bands[@band].pages[@page..], edit draft, add)
    (@band, @page) = (@band + 1, 0)
  }
}

fn PageCopier.copy_pages(self, run: [Page], edit draft: Draft, add: fn([u8]) fails io.Error) {
  if not run.is_empty() { draft.copy_pages(@band, @map, run, add) }
}
