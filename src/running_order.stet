// The order of the dances, and the only three ways in which it changes.
import ./recital { DanceId, Recital }

pub type RunningOrder {
  pub readonly dances: List<DanceId>,
  // Indexed by DanceId.
  pub readonly is_cut: List<Bool>,
}
  // Every dance is in the order exactly once unless it's cut, and nothing else is.
  claim every dance in 0..@is_cut.size {
    @dances.count(other => other == dance) == if @is_cut[dance] { 0 } else { 1 }
  }
  claim every dance in @dances { 0 <= dance < @is_cut.size }
  claim has_no_repeats(@dances)
  claim @dances.size == @is_cut.count(is_cut => not is_cut)
  claim @dances.size <= @is_cut.size

pub spec fn has_no_repeats(dances: [DanceId]) -> Bool {
  every i in 0..dances.size {
    every j in 0..i { dances[i] != dances[j] }
  }
}

// Starts with the printed order.
pub fn RunningOrder.new(recital: Recital) -> RunningOrder {
  claim result.is_cut.size == recital.dances.size and not result.is_cut.has(true)
  claim result.dances == range_list(0, recital.dances.size)

  var dances = List<DanceId>()
  for id in 0..recital.dances.size { dances.push(id) }

  RunningOrder { dances, is_cut: List.filled(recital.dances.size, false) }
}

pub fn RunningOrder.swap(edit self, first: Int, second: Int) {
  require 0 <= first < second < @dances.size

  @dances.swap(first, second)
}

pub fn RunningOrder.cut(edit self, position: Int) {
  require 0 <= position < @dances.size

  dance = @dances.remove(position)
  @is_cut[dance] = true
}

pub fn RunningOrder.restore(edit self, dance: DanceId, position: Int) {
  require 0 <= dance < @is_cut.size and @is_cut[dance]
  require 0 <= position <= @dances.size

  @dances.insert(position, dance)
  @is_cut[dance] = false
}
