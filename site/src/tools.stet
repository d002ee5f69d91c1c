// What someone can mark the ice with, and how far each may miss a mark by.
import ./lens { Lens }

// Space and D act at the hairline.
pub table Tool | reach_pixels: F64 {
  finger       | 10.0
  mouse        | 5.0
  hairline     | 3.0
}

// In millimeters of ice.
pub fn Tool.reach(self, lens: Lens) -> F64 { @reach_pixels / lens.scale }
