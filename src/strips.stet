// Cuts the length of a stick into strips that fit on paper.
import ./correction { Leg, is_covered }
import ./marks { Mark }
import ./units { Tenths }

// Each strip but the last goes on past its top joint by this much, as a tab to glue the next one
// on.
pub const tab: Tenths = 100

// Strips are a whole number of centimeters long, so that they're easy to check with a ruler.
const centimeter: Tenths = 100

// `mark` is an index into the marks. `height` is above the strip's bottom joint.
pub data Tick { mark: Int, height: Tenths }

// `from` is the distance from the stick's tip to the bottom joint, and `length` is joint to joint.
// The ticks include those within a tab's length of the strip, so that a number which a joint cuts
// through is printed on both sides of it.
pub data Strip { from: Tenths, length: Tenths, ticks: List<Tick> }

// The distance from the tip to a strip's bottom joint, once the strips below it are joined.
pub spec fn joined_below(strips: [Strip], index: Int) -> Int {
  strips.first_items(max(index, 0)).sum(strip => strip.length)
}

// Whether the mark with this index and distance from the tip has a tick between the strip's joints.
pub spec fn shows(strip: Strip, mark: Int, at: Tenths) -> Bool {
  any tick in strip.ticks {
    tick.mark == mark and strip.from + tick.height == at and 0 <= tick.height < strip.length
  }
}

// Returns as few equal strips as will reach `reach`, from the tip upward.
pub fn cut(marks: [Mark], reach: Tenths, max_length: Tenths) -> List<Strip> {
  require reach > 0, max_length > 0, max_length % centimeter == 0
  proved require every mark in marks { 0 <= mark.at < reach }

  claim every strip in result { 0 < strip.length <= max_length }
  claim every strip in result {
    strip.length == result[0].length and strip.length % centimeter == 0
  }

  claim result.size == reach.ceil_div(max_length)
  claim result.sum(strip => strip.length) >= reach
  claim every i in 0..result.size { result[i].from == joined_below(result, i) }

  // Once the strips are joined, each tick is as far from the tip as its mark.
  claim every i in 0..result.size {
    every tick in result[i].ticks {
      0 <= tick.mark < marks.size and joined_below(result, i) + tick.height == marks[tick.mark].at
    }
  }

  // No mark is lost at a joint.
  claim every m in 0..marks.size {
    any strip in result { shows(strip, m, marks[m].at) }
  }

  count = reach.ceil_div(max_length)
  length = reach.ceil_div(count).round_up(centimeter)
  prove count * length >= reach
  var strips = List<Strip>()
  for index in 0..count {
    invariant strips.size == index and strips.sum(strip => strip.length) == index * length
    invariant every m in 0..marks.size {
      if 0 <= marks[m].at < index * length {
        any strip in strips { shows(strip, m, marks[m].at) }
      }
    }

    from = index * length
    strips.push(Strip { from, length, ticks: ticks_near(marks, from, length) })
  }

  strips
}

fn ticks_near(marks: [Mark], from: Tenths, length: Tenths) -> List<Tick> {
  claim every tick in result {
    0 <= tick.mark < marks.size and from + tick.height == marks[tick.mark].at
  }

  claim every m in 0..marks.size {
    if from <= marks[m].at < from + length {
      result.has(Tick { mark: m, height: marks[m].at - from })
    }
  }

  var ticks = List<Tick>()
  for index, mark in marks {
    height = mark.at - from
    if -tab <= height <= length + tab { ticks.push(Tick { mark: index, height }) }
  }

  ticks
}

// A stretch of a strip, between two heights above its bottom joint.
pub data Bar { from: Tenths, to: Tenths }

// Returns the stretches of the strip and its tab that the legs cover. Legs that meet make one bar,
// so that no seam shows between them.
pub fn Strip.bars(self, legs: [Leg]) -> List<Bar> {
  claim every height in 1..@length + 1 {
    (any bar in result { bar.from < height <= bar.to }) == is_covered(legs, @from + height)
  }

  var bars = List<Bar>()
  for leg in legs {
    bar = Bar { from: max(leg.from - @from, 0), to: min(leg.to - @from, @length + tab) }
    if bar.from >= bar.to { continue }
    if edit bars.last() is some(last) and last.to == bar.from {
      last.to = bar.to
    } else {
      bars.push(bar)
    }
  }

  bars
}
