import ./measure { Extent }
import ./vector { vector }

// Each bag is a drum, whose sizes are in centimeters.
pub table Bag | title: Str     | width: Int | thickness: Int {
  hamper      | "Hamper"       | 130        | 75
  holdall     | "Holdall"      | 95         | 45
  original    | "Original bag" | 75         | 25
}

pub const position = vector(2.1, 0.0, -0.2)

// In meters.
pub fn Bag.radius(self) -> F64 { F64(@width) / 200.0 }
pub fn Bag.height(self) -> F64 { F64(@thickness) / 100.0 }

pub fn Bag.accepts(self, extent: Extent) -> Bool {
  extent.width <= @width and extent.thickness <= @thickness
}

pub fn Bag.next_smaller(self) -> Bag? { Bag.all.get(Int(self) + 1) }
