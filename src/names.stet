// The names that callers choose.

// Names a tenant, an instance or a migration. It's safe to put in a URL's path as it is.
pub type Name = Text
  where is_name(it), "must be 1 to 128 letters, digits, '-', '_' or '.', and not start with '.'"

fn is_name(text: Str) -> Bool {
  1 <= text.size <= 128
    and not text.starts_with(".")
    and text.bytes.all(byte => byte.is_letter() or byte.is_digit() or byte is '-' | '_' | '.')
}

expect is_name("web-7.eu_west")
expect not is_name(each("", "..", "a/b", "a b", "é"))
expect is_name("a".repeat(128)) and not is_name("a".repeat(129))
