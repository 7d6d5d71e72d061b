// What the farm is made of.

pub const panels_per_row = 360
pub const rows_per_block = 6
pub const block_count = 8
pub const row_count = block_count * rows_per_block

pub const day_count = 60

// Each day has a reading for every hour from 06:00 to 18:00.
pub const first_hour = 6
pub const hour_count = 12

// A brush is due to be changed when it's this many nights old.
pub const brush_life = 30

// Rows are numbered block by block, so row 0 is A1 and row 6 is B1.
pub type Row = Int where 0 <= it < row_count
pub type Block = Int where 0 <= it < block_count

// Days count from the start of the season. Night 3 is the one between day 3 and day 4.
pub type Day = Int where 0 <= it <= 366

// The robots work at night, so they're named after stars.
pub table Robot | label: Str {
  altair        | "Altair"
  deneb         | "Deneb"
  mizar         | "Mizar"
  rigel         | "Rigel"
  suhail        | "Suhail"
  vega          | "Vega"
}

pub fn all_rows() -> List<Row> { List.filled_by(row_count, row => Row(row)) }

pub fn block_of(row: Row) -> Block { row / rows_per_block }

pub fn rows_in(block: Block) -> List<Row> {
  List.filled_by(rows_per_block, i => Row(block * rows_per_block + i))
}

pub fn block_name(block: Block) -> Text { "{Char(u8(block) + 'A')}" }

pub fn row_name(row: Row) -> Text { "{block_name(block_of(row))}{row % rows_per_block + 1}" }

expect [row_name(0), row_name(5), row_name(6), row_name(47)] == ["A1", "A6", "B1", "H6"]
expect rows_in(1) == [6, 7, 8, 9, 10, 11]
