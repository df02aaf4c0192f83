// The science club, who stand well back and throw up their arms when the rocket goes.
import ./colors { club_orange, club_purple, club_red, ink, logging_amber, water_blue }
import ./pen { Pen, scatter }

// Where each child stands, with their shirt, skin and hair.
const members = [
  (-6.5, club_orange, "#8d5a3b", "#2b1d16"),
  (6.5, club_purple, "#f1c7a2", "#b5541f"),
  (9.5, "#18a39b", "#c98f62", "#1f1a1a"),
]

pub fn draw(pen: Pen, is_cheering: Bool, seconds: F64) {
  for (x, shirt, skin, hair) in members {
    hop = if is_cheering { 0.4 * (seconds * 7.0 + x).sin().abs() } else { 0.0 }
    hands = if is_cheering { 3.1 } else { 1.3 }
    pen.placed(x, hop - 0.6, () => {
      pen.line([(-0.28, 0.0), (-0.18, 1.2), (0.18, 1.2), (0.28, 0.0)], ink, 0.3)
      pen.line([(-0.85, hands), (-0.4, 2.1), (0.4, 2.1), (0.85, hands)], skin, 0.24)
      pen.box(-0.48, 1.05, 0.96, 1.3, shirt, radius: 0.3)
      pen.disc(0, 2.95, 0.56, hair)
      pen.disc(0.1.copysign(-x), 2.8, 0.46, skin)
    })
  }
}

// Each piece is thrown up from the middle of the field, again and again.
pub fn draw_confetti(pen: Pen, seconds: F64) {
  papers = [club_red, logging_amber, water_blue, club_purple, "#ffffff"]
  for i in 0..60 {
    age = (seconds / 2.6 + scatter(i, 12)).floor_mod(1.0)
    x = (scatter(i, 13) - 0.5) * 44.0 * age
    y = 3.0 + (8.0 + 14.0 * scatter(i, 14)) * 4.0 * age * (1.0 - age)
    pen.placed(x, y, () => pen.box(-0.4, -0.2, 0.8, 0.4, papers[i % 5]), turn: age * 12.0 + F64(i))
  }
}
