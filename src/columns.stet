// Columns' names. Most databases ignore their case, so every comparison here does too. Otherwise an
// instance that reports "Orders.Total" wouldn't keep "orders.total" from being dropped.

// Quotes, schemas and "*" are refused, since each would be one more way to spell the same column.
pub type Column = Text
  where is_column(it), "must be table.column, each 1 to 128 letters, digits, '_' or '$'"

pub type Identifier = Text where is_identifier(it), "must be 1 to 128 letters, digits, '_' or '$'"

fn is_identifier(text: Str) -> Bool {
  1 <= text.size <= 128
    and text.bytes.all(byte => byte.is_letter() or byte.is_digit() or byte is '_' | '$')
}

fn is_column(text: Str) -> Bool {
  (table_name, rest) = text.cut('.')
  is_identifier(table_name) and rest is some(column_name) and is_identifier(column_name)
}

// A column's one spelling.
pub type ColumnKey = distinct Text

pub fn key(column: Str) -> ColumnKey { ColumnKey(column.lower_ascii()) }

pub fn keys(listed: [Column]) -> Set<ColumnKey> { Set.of(listed.map(column => key(column))) }

expect is_column("orders.total_2")

expect not is_column(
  each("", "total", "orders.", ".total", "orders.*", "public.orders.total", `"a".b`)
)

expect keys(["Orders.Total"]).has(key("ORDERS.total"))
