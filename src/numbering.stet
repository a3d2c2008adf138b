// Chooses which marks get a number, where there isn't room for all of them.
import ./marks { Mark, Step }
import ./units { Tenths }

// Returns the largest of 1, 5, 10, 50, 100 and so on that divides the mark's count of steps.
pub fn rank(mark: Mark, step: Step) -> Int {
  require mark.liters >= step

  var count = mark.liters / step, power = 1
  while count % 10 == 0 {
    count /= 10
    power *= 10
  }

  if count % 5 == 0 { power * 5 } else { power }
}

// A mark is numbered if it's `gap` clear of the nearest marks that are at least as round. Of any
// two marks, the less round one looks no further than the other, so two numbers never collide.
pub fn is_numbered(marks: [Mark], index: Int, step: Step, gap: Tenths) -> Bool {
  mark = marks[index]
  stride = rank(mark, step)
  [index - stride, index + stride].all(other => {
    neighbor = marks.get(other) else return true
    (neighbor.at - mark.at).abs() >= gap
  })
}
