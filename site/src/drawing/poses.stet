// How the two figures can stand. A figure faces right, with the origin between its feet.

pub type Prop = nothing | allen_key | tape | lens | torch | finger | board | mug | page | phone

pub data Arm { elbow_x: Int, elbow_y: Int, hand_x: Int, hand_y: Int }

fn arm(elbow_x: Int, elbow_y: Int, hand_x: Int, hand_y: Int) -> Arm {
  Arm { elbow_x, elbow_y, hand_x, hand_y }
}

pub fn Arm.path(self) -> Text { "M0,-138 Q{@elbow_x},{@elbow_y} {@hand_x},{@hand_y}" }

// `lean` bends the body at the hips, and `bow` tips the head. Both are in degrees.
pub table Pose | lean: Int | bow: Int | near: Arm                 | far: Arm                 | prop: Prop {
  standing     | 0         | 0        | arm(-12, -112, -4, -84)   | arm(22, -114, 27, -86)   | :nothing
  waiting      | -3        | 4        | arm(-16, -100, 14, -88)   | arm(34, -110, 22, -88)   | :nothing
  holding      | 4         | -4       | arm(24, -112, 56, -128)   | arm(30, -146, 54, -168)  | :nothing
  steadying    | 48        | -16      | arm(24, -118, 56, -132)   | arm(30, -146, 54, -160)  | :nothing
  fixing       | 7         | 6        | arm(14, -100, 48, -116)   | arm(30, -142, 52, -156)  | :allen_key
  stooping     | 48        | -10      | arm(24, -118, 56, -132)   | arm(30, -146, 54, -160)  | :allen_key
  taping       | 7         | -8       | arm(14, -100, 46, -118)   | arm(30, -142, 52, -156)  | :tape
  inspecting   | 14        | 4        | arm(8, -104, 36, -142)    | arm(-50, -116, -22, -92) | :lens
  straining    | -15       | -8       | arm(34, -118, 70, -104)   | arm(38, -134, 72, -124)  | :board
  searching    | 74        | -20      | arm(30, -130, 62, -146)   | arm(30, -150, 56, -172)  | :nothing
  pointing     | 2         | 0        | arm(32, -134, 62, -148)   | arm(-50, -116, -22, -92) | :finger
  showing      | 2         | 8        | arm(8, -96, 42, -116)     | arm(36, -124, 58, -140)  | :page
  presenting   | -8        | 12       | arm(14, -104, 44, -122)   | arm(-20, -114, -28, -92) | :torch
  folded       | -4        | -12      | arm(-22, -92, 24, -114)   | arm(50, -104, 4, -112)   | :nothing
  akimbo       | 3         | 6        | arm(-58, -116, -18, -90)  | arm(58, -116, 22, -90)   | :nothing
  confessing   | 5         | 20       | arm(-14, -92, 14, -118)   | arm(52, -136, 50, -186)  | :nothing
  puzzled      | -2        | -8       | arm(-54, -166, -20, -198) | arm(20, -100, 50, -112)  | :nothing
  peering      | 16        | -6       | arm(-30, -114, -26, -88)  | arm(-20, -114, -28, -92) | :nothing
  startled     | -12       | 8        | arm(-46, -140, -44, -186) | arm(50, -130, 52, -176)  | :nothing
  innocent     | -5        | -20      | arm(-30, -114, -26, -88)  | arm(-20, -114, -28, -92) | :nothing
  offering     | 0         | 4        | arm(12, -100, 46, -120)   | arm(22, -114, 27, -86)   | :mug
  phoning      | -2        | -6       | arm(30, -112, 0, -164)    | arm(-50, -116, -22, -92) | :phone
  hugging      | 5         | 6        | arm(30, -108, 66, -116)   | arm(36, -130, 70, -134)  | :nothing
}

pub table Face | mouth: Str           | brow: Str {
  happy        | "M6,9 Q13,17 20,10"  | "M7,-13 Q12,-16 16,-13"
  blank        | "M9,12 Q14,12 19,12" | "M7,-12 Q12,-13 16,-12"
  glum         | "M8,15 Q14,9 20,14"  | "M6,-10 Q11,-12 16,-15"
  cross        | "M8,15 Q14,9 20,14"  | "M6,-15 Q12,-12 17,-9"
  worried      | "M8,13 Q13,10 19,13" | "M6,-11 Q11,-14 16,-17"
}
