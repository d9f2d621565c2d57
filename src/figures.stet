// How the reports write numbers and tables.
import unicode { Align }

pub fn whole(number: F64) -> Text { number.to_fixed(0).with_commas() }

pub fn tenths(number: F64) -> Text { number.to_fixed(1).with_commas() }

// The first `text_columns` columns are aligned left, and the rest hold numbers.
pub fn format_rows(heading: List<Text>, rows: [List<Text>], text_columns: Int = 1) -> Text {
  alignments =
    List.filled_by(heading.size, at => if at < text_columns { Align.left } else { Align.right })
  var all: List<List<Text>> = [heading]
  all.extend(rows)
  unicode.format_table(all, alignments)
}
