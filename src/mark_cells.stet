// A mark's values, as a spreadsheet shows them.
import csv
import ./athletics { Hundredths, Timing, Verdict, Wind }
import ./judging { Mark }

pub table Value  | format: csv.ColumnFormat {
  event          | :words
  athlete        | :words
  official_mark  | :general
  verdict        | :general
  wind_mps       | :general
  wind_limit_mps | :general
  timing         | :general
  seconds        | :general
  offset_seconds | :general
  metres         | :general
}

pub data Heading { name: Text, format: csv.ColumnFormat }

// Returns a sheet that has only its headings, with a mark's values between `before` and `after`.
pub fn new_sheet(before: [Heading], after: [Heading] = []) -> csv.Writer {
  values = Value.all.map(value => Heading { name: value.name, format: value.format })
  headings = before + values + after
  var sheet = csv.Writer.for_people(',', headings.map(heading => heading.format))
  sheet.write_row(headings.map(heading => heading.name))
  sheet
}

type Thousandths = Decimal(3)

// Says that reading `text` gives the mark's own value. So no digit is lost, and a value that's
// missing never reads as a number.
pub spec fn reads_back(text: Str, event: Str, mark: Mark, value: Value) -> Bool {
  entry = mark.entry
  match value {
    :event => text == event
    :athlete => text == entry.athlete
    :official_mark => Hundredths.read(text) == mark.official_mark
    :verdict => Verdict.from_name(text) == mark.verdict
    :wind_mps => Wind.read(text) == entry.wind_mps and not text.is_empty()
    :wind_limit_mps => Wind.read(text) == mark.wind_limit_mps
    :timing => Timing.from_name(text) == entry.timing
    :seconds => Thousandths.read(text)?.units == entry.seconds?.units
    :offset_seconds => Thousandths.read(text)?.units == mark.offset_seconds?.units
    :metres => Hundredths.read(text) == entry.metres
  }
}

pub fn cell(event: Str, mark: Mark, value: Value) -> Text {
  claim reads_back(result, event, mark, value)

  entry = mark.entry
  match value {
    :event => event
    :athlete => entry.athlete
    :official_mark => "{mark.official_mark}"
    :verdict => mark.verdict.name

    // A spreadsheet takes a blank cell for 0, which is calm. NWI is "no wind information".
    :wind_mps => if entry.wind_mps is some(wind) { "{wind}" } else { "NWI" }
    :wind_limit_mps => "{mark.wind_limit_mps}"
    :timing => or_blank(entry.timing.map(timing => timing.name))
    :seconds => or_blank(entry.seconds)
    :offset_seconds => or_blank(mark.offset_seconds)
    :metres => or_blank(entry.metres)
  }
}

pub fn or_blank<T: Shown>(value: T?) -> Text {
  if value is some(shown) { "{shown}" } else { "" }
}
