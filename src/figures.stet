// How the reports write numbers and tables.
import unicode { Align }
import ./fill { Fill }

pub fn whole(number: F64) -> Text { number.to_fixed(0).with_commas() }

pub fn tenths(number: F64) -> Text { number.to_fixed(1).with_commas() }

// The first `text_columns` columns are aligned left, and the rest hold numbers.
pub fn format_rows(heading: List<Text>, rows: [List<Text>], text_columns: Int = 1) -> Text {
  alignments =
    List.filled_by(heading.size, at => if at < text_columns { Align.left } else { Align.right })
  var all: List<List<Text>> = [heading]
  all.extend(rows)
  unicode.format_table(all, alignments)
}

// Rounds up, so that a tank that's over its limit never reads as 100%.
pub fn percent_full(fill: Fill) -> Text {
  // The small margin keeps a float such as 0.55 * 100 from being taken for more than 55.
  percent = (fill.ratio() * 100.0 - 1e-9).ceil().abs()
  "{whole(if fill.is_over_limit() { max(percent, 101.0) } else { percent })}%"
}
