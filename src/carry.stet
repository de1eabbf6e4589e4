// Carries a map's bits to their lines' new positions.
//
// The surviving lines are cut wherever an old or a new block ends. Each piece is one move, which
// compacts the removed lines out of an old block and expands the rest around a new block's inserted
// lines. The moves are planned once, and then run on every band. New pages start as zeros and only
// moves write to them, which is why an inserted line is never covered.
import io
import ./blocks { Shuffle, bit_run, block_bytes, block_lines }
import ./edits { Revision }
import ./layout { offset_in_page, page_blocks }
import ./dense_map { Catalog, DenseMap }
import ./spans { Lines, Span }

// `from` and `to` are where the two blocks start in their pages.
data Move { from: Size, to: Size, shuffle: Shuffle }

// The moves that one old page supplies to one new page.
data Transfer { old_page: Size, moves: List<Move> }

// The transfers that make each new page, in order.
type Plan { pages: List<List<Transfer>> }

// The lines that go from one old block to one new block.
data Piece { old_block: Size, new_block: Size, kept: u64, placed: u64 }

// Passes each page of the new map to `add_page`, and returns its catalog.
pub fn carry(map: DenseMap, revision: Revision, add_page: fn([u8]) fails io.Error) -> Catalog {
  catalog = Catalog { files: revision.after.files, tests: map.tests }
  if map.tests.is_empty() { return catalog }  // There are no bits, however many lines there are.

  plan = Plan(revision)
  var source = List<u8>(), target = List<u8>()
  for band in 0..map.band_count() {
    var loaded: Size? = none
    for page, transfers in plan.pages {
      target.clear()
      target.grow_to(layout.page_size(revision.after.total_lines, page), 0)
      for transfer in transfers {
        if loaded != transfer.old_page {
          map.read_page(band, transfer.old_page, edit source)
          loaded = transfer.old_page
        }

        run_moves(transfer.moves, source, edit target)
      }

      add_page(target)
    }
  }

  catalog
}

simd fn run_moves(moves: [Move], source: [u8], edit target: [u8]) {
  for move in moves {
    block = source[move.from..move.from + block_bytes]
    move.shuffle.apply(block, edit target[move.to..move.to + block_bytes])
  }
}

fn Plan.new(revision: Revision) -> Plan {
  var plan = Plan { pages: List.filled(layout.page_count(revision.after.total_lines), List()) }
  each_piece(survivors(revision), piece => plan.add(piece))
  plan
}

fn Plan.add(edit self, piece: Piece) {
  old_page = piece.old_block / page_blocks
  edit transfers = @pages[piece.new_block / page_blocks]
  if transfers.last()?.old_page != old_page { transfers.push(Transfer { old_page, moves: [] }) }
  transfers[transfers.size - 1].moves.push(Move {
    from: offset_in_page(piece.old_block),
    to: offset_in_page(piece.new_block),
    shuffle: Shuffle(piece.kept, piece.placed),
  })
}

// Old lines that stay together, the first of which goes to `new_start`.
data Survivors { lines: Span, new_start: Lines }

fn survivors(revision: Revision) -> List<Survivors> {
  var runs = List<Survivors>(), start: Lines = 0, new_start: Lines = 0
  for area in revision.areas {
    removed = area.removed.shifted(revision.before.span(area.file).start)
    runs.push(Survivors { lines: Span { start, end: removed.start }, new_start })
    start = removed.end
    new_start = revision.after.span(area.file).start + area.inserted.end
  }

  runs.push(Survivors { lines: Span { start, end: revision.before.total_lines }, new_start })
  runs
}

// Cuts the runs where blocks end, and gathers those that have both their blocks in common.
fn each_piece(runs: [Survivors], visit: fn(Piece)) {
  var piece = Piece { old_block: 0, new_block: 0, kept: 0, placed: 0 }
  for run in runs {
    var from = run.lines.start, to = run.new_start
    while from < run.lines.end {
      (old_block, old_lane) = (from / block_lines, from % block_lines)
      (new_block, new_lane) = (to / block_lines, to % block_lines)
      if old_block != piece.old_block or new_block != piece.new_block {
        if piece.kept != 0 { visit(piece) }
        piece = Piece { old_block, new_block, kept: 0, placed: 0 }
      }

      count = min(run.lines.end - from, block_lines - max(old_lane, new_lane))
      piece.kept |= bit_run(old_lane, count)
      piece.placed |= bit_run(new_lane, count)
      from += count
      to += count
    }
  }

  if piece.kept != 0 { visit(piece) }
}
