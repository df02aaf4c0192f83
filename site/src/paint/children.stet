// The science club, who stand well back and throw up their arms when the rocket goes.
import ./pen { Pen, ink }

// Where each child stands, with their shirt, skin and hair.
const members = [
  (-6.5, "#f5a623", "#8d5a3b", "#2b1d16"),
  (6.5, "#7a5ad6", "#f1c7a2", "#b5541f"),
  (9.5, "#18a39b", "#c98f62", "#1f1a1a"),
]

pub fn draw(pen: Pen, is_cheering: Bool, seconds: F64) {
  for (x, shirt, skin, hair) in members {
    hop = if is_cheering { 0.4 * (seconds * 7.0 + x).sin().abs() } else { 0.0 }
    hands = if is_cheering { 3.1 } else { 1.3 }
    pen.placed(x, hop - 0.6, () => {
      pen.line([(-0.28, 0.0), (-0.18, 1.2), (0.18, 1.2), (0.28, 0.0)], ink, 0.3)
      pen.line([(-0.85, hands), (-0.4, 2.1), (0.4, 2.1), (0.85, hands)], skin, 0.24)
      pen.box(-0.48, 1.05, 0.96, 1.3, shirt, radius: 0.3)
      pen.disc(0, 2.95, 0.56, hair)
      pen.disc(0.1.copysign(-x), 2.8, 0.46, skin)
    })
  }
}
