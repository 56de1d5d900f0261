// What goes under each data table.
import fields
import extra/data_table

// A table that fits on one page has none.
pub view PageButtons<T: fields.Fields + Owned + Copy>(table: data_table.table<T>) {
  if table.page_count > 1 { <data_table.Footer table={table}/> }
}
