import csv

const header = "name,latitude,longitude\n"

fn names(rows: Str) -> List<Text> { parse("{header}{rows}").waypoints.map(place => place.name) }

test "a route keeps its places in order" {
  expect names("Oslo, 60.2, 11.1\n\"Washington, D.C.\",38.9,-77.5\n")
    == ["Oslo", "Washington, D.C."]
}

test "a place that's repeated counts once, however its longitude is written" {
  expect names("A,10,170\nB,10,180\nC,10,-180\nD,10,-170\n") == ["A", "B", "D"]
}

test "a route has to go somewhere" {
  expect names(each("", "A,1,2\n", "A,1,2\nB,1,2\n")) fails RouteError.too_short
}

test "opposite places have no shortest way between them" {
  expect names("A,10,20\nB,-10,-160\n") fails RouteError.opposite("A", "B")
}

test "a bad row is refused with its line" {
  row = each("B,91,0", "B,0,180.5", "B,NaN,0", "B,north,0", ",0,0")
  expect names("A,1,2\n{row}\n") fails csv.RecordError { line: 3, .. }
}
