// Tests that give every point a bin at every step, as suggested ones do.

// For each step of a test, each point's bin. Both points and bins are given by their indexes.
pub type Script = List<List<Int>>

// A script in which only some of the bins have been chosen.
pub type Sketch = List<List<Int?>>

pub fn blank_sketch(steps: Size, point_count: Size) -> Sketch {
  List.filled(steps, List<Int?>.filled(point_count, none))
}
