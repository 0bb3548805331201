// Splits a typed or pasted line into cells, for a sweep's runs and a schedule's steps alike.
import csv
import unicode

pub data BadRow { why: Text }

pub fn cells_in(line: Str, separator: csv.Separator) -> List<Text> {
  rows = csv.rows(line, separator) catch error {
    fail BadRow {
      why: match error.kind {
        :unclosed_quote => "close the quote on the same line, or take it out."
        :bare_quote | :text_after_quote => "put quotes around a whole cell, or leave them out."
        else => "{error.kind.message()}."
      },
    }
  }

  row = rows.first() else return []
  row.map(cell => Text(unicode.trim(cell)))
}

pub fn has_digit(line: Str) -> Bool { line.bytes.any(byte => byte.is_digit()) }
