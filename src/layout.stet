// How a map's blocks are arranged.
//
// The tests are taken 64 at a time, as a band. A band has a block for every 64 lines, and is cut
// into pages, which are what's read, checked and written. Only a band's last page may be short. The
// bits after the last line and the last test are 0.
import ./blocks { block_bytes, block_lines, block_tests }
import ./spans { Lines }

// A page has 128 KiB, so that the ones being worked on stay in the processor's cache.
pub const page_blocks = 256
pub const page_lines = page_blocks * block_lines
pub const page_bytes = page_blocks * block_bytes

pub fn band_count(tests: Size) -> Size { tests.ceil_div(block_tests) }

pub fn band_bytes(lines: Lines) -> Size { lines.ceil_div(block_lines) * block_bytes }

pub fn page_count(lines: Lines) -> Size { lines.ceil_div(page_lines) }

// Returns the number of bytes in one page of a band.
pub fn page_size(lines: Lines, page: Size) -> Size {
  require page < page_count(lines)

  min(page_bytes, band_bytes(lines) - page * page_bytes)
}

// Returns where a block starts in its page.
pub fn offset_in_page(block: Size) -> Size { block % page_blocks * block_bytes }
