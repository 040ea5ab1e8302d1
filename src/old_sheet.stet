// Reads a sheet that was saved earlier, by any version of this program.
import ./recipe { is_command }

// The command at the foot of the sheet, on one line.
pub fn command_on(svg: Str) -> Text? {
  for element in svg.split_text("<text") {
    (inside, some(_)) = element.cut_text("</text>") else continue
    words = without_tags("<text{inside}")
    if is_command(words) { return words }
  }

  none
}

fn without_tags(xml: Str) -> Text { xml.split('>').map(piece => piece.cut('<').0).join("") }
