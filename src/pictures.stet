// Draws in half blocks, two pixels to a character, with the terminal's eight basic colors.
import ./night { Spoon }

pub type Ink = plain | colored

// In the order of their ANSI codes.
type Color = black | red | green | yellow | blue | magenta | cyan | white

// In these, # is metal, + is the hollow of the bowl, o is a fallen drop, r is the ribbon and h is
// skin. The sheet has a spoon for each loss from 0 to 4, with a space between them.
const spoon_sheet: [u8] = embed "../art/spoons.txt"
const palm: [u8] = embed "../art/palm.txt"

pub const spoon_width = 14

table ribbon_color(spoon: Spoon) -> Color {
  :red    => :red
  :yellow => :yellow
  :green  => :green
  :blue   => :blue
  :violet => :magenta
}

fn color_of(pixel: u8, ribbon: Color) -> Color {
  match pixel {
    '#' => :white
    '+' | 'o' => :cyan
    'r' => ribbon
    'h' => :blue
    else => :black
  }
}

// With no color to set it off from the palm, the spoon is drawn over a shading.
fn plain_cell(top: u8, bottom: u8) -> Str {
  match (top is '#' | '+' | 'o' | 'r', bottom is '#' | '+' | 'o' | 'r') {
    (true, true) => if top == '+' and bottom == '+' { "▒" } else { "█" }
    (true, false) => "▀"
    (false, true) => "▄"
    (false, false) => if top == 'h' or bottom == 'h' { "░" } else { " " }
  }
}

// The background is always painted black, so that white metal shows on a light terminal too.
fn colored_cell(top: Color, bottom: Color) -> (Text, Str) {
  if top == bottom {
    return ("3{Int(top)};40", if top == :black { " " } else { "█" })
  }

  if top == :black { ("3{Int(bottom)};40", "▄") } else { ("3{Int(top)};4{Int(bottom)}", "▀") }
}

fn draw_line(top: [u8], bottom: [u8], ribbon: Color, ink: Ink) -> Text {
  var line = "", current = ""
  for at, pixel in top {
    match ink {
      :plain => line.add(plain_cell(pixel, bottom[at]))
      :colored => {
        (style, block) = colored_cell(color_of(pixel, ribbon), color_of(bottom[at], ribbon))
        if style != current { line.add("\u{1b}[{style}m") }
        current = style
        line.add(block)
      }
    }
  }

  if ink == :colored { line.add("\u{1b}[0m") }
  line
}

fn rows_of(picture: [u8]) -> List<[u8]> { picture.trim().split('\n').list() }

fn spoon_pixels(row: [u8], drops_lost: Int) -> [u8] {
  require 0 <= drops_lost <= 4

  row[drops_lost * (spoon_width + 1)..][..spoon_width]
}

// The five spoons in their rack, each as far gone as the drops that it has lost.
pub fn rack(drops_lost: [Int; 5], ink: Ink) -> List<Text> {
  rows = rows_of(spoon_sheet)
  List.filled_by(rows.size / 2, line => {
    Spoon.all
      .map(spoon => {
        drops = drops_lost[Int(spoon)]
        top = concat([".", spoon_pixels(rows[2 * line], drops)])
        bottom = concat([".", spoon_pixels(rows[2 * line + 1], drops)])
        draw_line(top, bottom, ribbon_color(spoon), ink)
      })
      .join("")
  })
}

// The last spoon, whole, in a cold hand.
pub fn cold_palm(ink: Ink) -> List<Text> {
  rows = rows_of(palm)
  List.filled_by(rows.size / 2, line => draw_line(rows[2 * line], rows[2 * line + 1], :black, ink))
}
