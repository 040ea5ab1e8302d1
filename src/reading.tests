// Reads a picture back, by where things are on the page.
import ./model { Model }

pub fn between(text: Str, opening: Str, closing: Str) -> Str? {
  (try text.cut_text(opening).1).cut_text(closing).0
}

pub data Tile { x: Int, y: Int, fill: Text, number: Int }

pub fn tiles(svg: Str) -> List<Tile> {
  var found = List<Tile>()
  for group in svg.split_text("<g transform=\"translate") {
    if not group.contains("class=\"square\"") { continue }
    found.push(tile(group) else panic("a square can't be read"))
  }

  found.sorted_by(one => (one.y, one.x))
}

fn tile(group: Str) -> Tile? {
  digit = if group.cut_text("</text></g>") is (before, some(_)) {
    before.last_bytes(1)
  } else {
    "0"
  }

  Tile {
    x: try (try between(group, "(", " ")).to_int(),
    y: try (try between(group, " ", ")")).to_int(),
    fill: try between(group, "fill=\"", "\""),
    number: try digit.to_int(),
  }
}

pub fn drawn_model(svg: Str) -> Model {
  all = tiles(svg)
  Model { columns: all.count(one => one.y == all[0].y), numbers: all.map(one => one.number) }
}
