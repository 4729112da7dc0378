// Named places, and the CSV format that routes and lists of landmarks share.
import csv
import ./globe { Latitude, Longitude, Point }

pub data Place { name: Text, point: Point }
  where globe.fits_cube(point, 2.0), point.dot(point) <= 1.0 + 1e-12

type Name = Text where not it.is_blank(), "can't be blank"

data Row { name: Name, latitude: Latitude, longitude: Longitude }
Row is csv.Csv

pub fn parse(text: Str) -> List<Place> {
  rows = csv.decode<Row>(text, ',', csv.RecordOptions { trim_cells: true })
  rows.map(row => Place { name: row.name, point: globe.point(row.latitude, row.longitude) })
}
