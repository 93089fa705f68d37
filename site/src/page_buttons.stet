// What goes under every table.
import fields
import extra/data_table

// A short table that's all on one page needs none. The reader chooses how many rows a page has, so
// a short one can still have several.
pub view PageButtons<T: fields.Fields + Owned + Copy>(table: data_table.table<T>) {
  if table.page_count > 1 or table.records.size > 25 { <data_table.Footer table={table}/> }
}
