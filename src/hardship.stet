// What a population has been short of lately, so that its extinction can be explained.
import json { Json }
import server/store
import ./species { max_tissue }

// A Hardship is saved by these cases' positions, so add a new one at the end.
pub type Shortage = food | oxygen | light | carbon | nitrogen
pub Shortage is Json

// An hour takes away one part in this many of every cost, which halves it in about four days.
const memory_hours = 128

// What each shortage has cost, in millionths of the population. Costs are relative to its size at
// the time, so that what finished off the last few counts as much as what thinned out the many.
pub type Hardship { costs: [Size; 5] = [0; 5] }
pub Hardship is Equal, store.Row

// One shortage costs at most the whole population, which is this much.
pub const whole = 1_000_000

// Costs that add up to no more than this can take another without overflowing.
pub const max_burden = 1 << 50

pub spec fn Hardship.total(self) -> Int {
  @costs[0] + @costs[1] + @costs[2] + @costs[3] + @costs[4]
}

pub fn Hardship.new() -> Hardship {
  claim result.total() == 0

  Hardship {}
}

pub fn Hardship.cost_of(self, shortage: Shortage) -> Size { @costs[Int(shortage)] }

// Records that a shortage cost `lost` tissue, in a population of `tissue`.
pub fn Hardship.add(edit self, shortage: Shortage, lost: Size, tissue: Size) {
  require tissue > 0
  proved require lost <= tissue <= max_tissue and @total() <= max_burden
  claim never panics
  claim @total() <= old @total() + whole

  cost = (lost * whole).ceil_div(tissue)
  prove cost <= whole
  @costs[Int(shortage)] += cost
}

pub fn Hardship.fade(edit self) {
  claim @total() <= old @total()

  for edit cost in @costs { cost -= cost / memory_hours }
}

// Returns the shortage that has cost the most, or none if nothing has ever been short.
pub fn Hardship.worst(self) -> Shortage? {
  claim if result is some(worst) {
    @cost_of(worst) > 0 and every other: Shortage { @cost_of(other) <= @cost_of(worst) }
  } else {
    every other: Shortage { @cost_of(other) == 0 }
  }

  worst = Shortage.all.max_by(shortage => @cost_of(shortage)) else never
  if @cost_of(worst) > 0 { worst } else { none }
}
