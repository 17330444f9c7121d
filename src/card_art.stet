// Draws a card in a box, with its title on the border and its prompt on the last line.
import extra/tui { Frame, Style }
import ./cards { Card }

pub fn boxed(card: Card) -> Frame {
  lines = [""] + card.lines + ["", "Press Enter to {card.prompt}."]
  width = lines.map(line => line.char_count()).max() else panic("a card always has a prompt")
  border = Style { color: :yellow }
  var frame = Frame.new((width + 6, lines.size + 2))
  frame.put(0, 0, "╭{"─".repeat(width + 4)}╮", border)
  frame.put(2, 0, " {card.title} ", Style { ..border, bold: true })
  for index, line in lines {
    frame.put(0, index + 1, "│{" ".repeat(width + 4)}│", border)
    frame.put(3, index + 1, line, Style { bold: index == lines.size - 1 })
  }

  frame.put(0, lines.size + 1, "╰{"─".repeat(width + 4)}╯", border)
  frame
}
