// A table as a whole.
import ./heading { Heading }
import ./row { Row }

pub data Line { number: Int, row: Row }

pub data Table { line_number: Int, heading: Heading, lines: List<Line> = [] }
