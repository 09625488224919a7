// The room that something takes up in the picture.
import ./course { Point }

pub data Rect { left: F64, top: F64, right: F64, bottom: F64 }

// This as it is once it has been scaled, and its origin has been put at `origin`.
pub fn Rect.at(self, origin: Point, scale: F64 = 1.0) -> Rect {
  Rect {
    left: origin.x + scale * @left,
    top: origin.y + scale * @top,
    right: origin.x + scale * @right,
    bottom: origin.y + scale * @bottom,
  }
}

pub fn Rect.shared_area(self, other: Rect) -> F64 {
  max(min(@right, other.right) - max(@left, other.left), 0.0)
    * max(min(@bottom, other.bottom) - max(@top, other.top), 0.0)
}
