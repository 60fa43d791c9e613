// Rectangles that are filed by where they are, so that a large drawing can be searched quickly.
import ./geometry { Rect }

const cell_size = 32.0

// A cell with this many rectangles counts as covered all over. Otherwise thousands of readings
// between two markers would each be tested against all the rest.
const full_cell = 500

// Each rectangle goes by its position in `rects`.
pub type RectGrid { pub readonly rects: List<Rect>, cells: Map<Int, List<Size>> = Map() }

pub fn RectGrid.new(rects: [Rect]) -> RectGrid {
  var grid = RectGrid { rects }
  for position, rect in rects { grid.move(position, rect) }
  grid
}

// It stays filed where it was too, which does no harm, since `hits` tests where it is now.
pub fn RectGrid.move(edit self, position: Size, to: Rect) {
  @rects[position] = to
  for column in cell_of(to.left())..=cell_of(to.left() + to.width) {
    for row in cell_of(to.top())..=cell_of(to.top() + to.height) {
      @cells.get_or_insert(key_of(column, row), []).push(position)
    }
  }
}

// Whether `rect` overlaps a full cell, or any rectangle whose position `counts`.
pub fn RectGrid.hits(self, rect: Rect, counts: fn(Size) -> Bool) -> Bool {
  for column in cell_of(rect.left())..=cell_of(rect.left() + rect.width) {
    for row in cell_of(rect.top())..=cell_of(rect.top() + rect.height) {
      filed = @cells.get(key_of(column, row)) else continue
      if filed.size >= full_cell { return true }
      if filed.any(position => @rects[position].overlaps(rect) and counts(position)) { return true }
    }
  }

  false
}

fn cell_of(coordinate: F64) -> Int {
  (coordinate / cell_size).floor().to_int() else panic("a drawing is finite")
}

// Cells that are far apart may share a key, which only makes a longer list to test.
fn key_of(column: Int, row: Int) -> Int { column * 4096 + row }
