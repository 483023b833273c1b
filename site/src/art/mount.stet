// The card that a finished print is mounted on, with its title and the names written underneath.
import browser
import ../rules/outcome { Line }
import ../rules/print { Print }
import ./backdrop { scene_height }
import ./pen { Pen, box, label }
import ./printing { pixels_per_column }

// These are in columns, as the print is.
pub const margin = 36.0
pub const mount_height = margin + scene_height + 104.0

const brown_ink = "#4a3620"

pub fn mounted(paper: HTMLCanvasElement, print: Print) -> HTMLCanvasElement {
  width = F64(paper.width / pixels_per_column)
  card = document.create_element("canvas")
  card.width = (width + 2.0 * margin) * F64(pixels_per_column)
  card.height = mount_height * F64(pixels_per_column)
  pen = card.get_context("2d") else panic("a new canvas has a 2D context")
  pen.scale(pixels_per_column, pixels_per_column)
  pen.translate(margin, margin)
  box(pen, "#eadcbd", -margin, -margin, width + 2.0 * margin, mount_height)
  box(pen, "#a98d5c", -12.0, -12.0, width + 24.0, scene_height + 24.0)
  box(pen, "#f6eed9", -10.0, -10.0, width + 20.0, scene_height + 20.0)
  pen.draw_image(paper, 0, 0, width, scene_height)
  for line in print.outcome.lines { write_name(pen, print, line) }
  title = "St Osyth's  ·  {print.class.title}  ·  {print.class.year}"
  label(pen, brown_ink, "italic 32px", title, width / 2.0, scene_height + 72.0)
  label(pen, brown_ink, "italic 18px", "No. {print.number}", 34.0, scene_height + 78.0)
  card
}

fn write_name(pen: Pen, print: Print, line: Line) {
  // Whatever the reason for an absence, the mount has it, and it calls nobody else absent.
  claim label.calls.size == 1
  claim before label(_, _, _, words) {
    words.starts_with(line.name) and words.ends_with(" (absent)") == (line.mark.verdict != :present)
  }

  is_present = line.mark.verdict == :present
  words = "{line.name} {print.class.family}{if is_present { "" } else { " (absent)" }}"
  color = if is_present { brown_ink } else { "#a3271d" }
  label(pen, color, "italic 21px", words, F64(line.column), scene_height + 32.0)
}
