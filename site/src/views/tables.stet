// What the page's tables have in common.
import extra/data_table

// An order's tables are short, and are read and printed whole.
pub const all_rows = data_table.Query { page_size: 0xffff_ffff }
