// Reads an exported table back, as someone who plots it would.
import csv
import ./export
import ./geometry { Point, point }
import ./pattern { Pattern }

pub data Row { piece: Text, line: Text, point: Int, across_cm: F64, down_cm: F64, label: Text }
pub Row is csv.Csv

pub fn Row.place(self) -> Point { point(@across_cm, @down_cm) }

pub data Table { rows: List<Row> }

pub fn Table.new(text: Str) -> Table { Table { rows: csv.decode<Row>(text, ',') } }

pub fn Table.of_piece(self, piece: Str) -> Table {
  Table { rows: @rows.filter(row => row.piece == piece) }
}

// The points of every line of one kind, such as "cut".
pub fn Table.line(self, kind: Str) -> List<Point> {
  @rows.filter(row => row.line == kind).map(row => row.place())
}

pub fn Table.labelled(self, label: Str) -> List<Point> {
  @rows.filter(row => row.label == label).map(row => row.place())
}

pub fn Table.measured_from(self, origin: Point) -> Table {
  Table {
    rows: @rows.map(row => {
      Row { ..row, across_cm: row.across_cm - origin.x, down_cm: row.down_cm - origin.y }
    }),
  }
}

// The first piece's cutting line, as it's exported in the first size, but laid back on the draft's
// paper. It's none if no piece is exported.
pub fn exported_cut(source: Pattern) -> List<Point>? {
  sheet = export.sheet(source, 0)
  plot = try sheet.plots.first()
  origin = plot.stitching[0].place - source.drawings[0].points[plot.stitching[0].label]
  Table(sheet.to_csv()).of_piece(plot.name).measured_from(origin).line("cut")
}
