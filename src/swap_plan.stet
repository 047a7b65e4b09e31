// The times that a swap is judged by. They're worked out once, for all of the checks on it.
part of changing_time

// The running order before and after the dances at two positions trade places.
pub data SwapPlan {
  first: Int,
  second: Int,
  timeline: Timeline,
  before: [DanceId],
  after: List<DanceId>,
  slots_before: List<Slot>,
  slots_after: List<Slot>,
}
  where 0 <= first < second < after.size
    and slots_before.size == after.size
    and slots_after.size == after.size

// Only `end` means anything for a dance that has gone on.
pub data Slot { start: Planned, end: Planned }

// It trades two of this recital's coming dances, and has the right times for both orders.
pub spec fn SwapPlan.is_sound(self, recital: Recital) -> Bool {
  recital.is_valid()
    and recital.has_dances(@before)
    and recital.has_dances(@after)
    and has_no_repeats(@before)
    and @timeline.endings.size <= @first < @second < @before.size
    and @after == @before.swapped(@first, @second)
    and are_slots_of(recital, @timeline, @before, @slots_before)
    and are_slots_of(recital, @timeline, @after, @slots_after)
}

pub fn SwapPlan.new(floor: Floor, recital: Recital, first: Int, second: Int) -> SwapPlan {
  proved require floor.is_sound(recital)
  proved require floor.stage.started() <= first < second < floor.order.dances.size
  claim result.is_sound(recital)

  timeline = floor.stage.timeline(floor.now)
  before = floor.order.dances[..]
  var after = copy before
  after.swap(first, second)
  slots_before = plan_slots(recital, timeline, before)
  slots_after = plan_slots(recital, timeline, after)
  SwapPlan { first, second, timeline, before, after, slots_before, slots_after }
}

// Where the dance that the swap leaves at this position was before it.
fn SwapPlan.position_before(self, position: Int) -> Int {
  if position == @first { @second } else if position == @second { @first } else { position }
}

// The times of each position in the order, if the stage never waits.
fn plan_slots(recital: Recital, timeline: Timeline, order: [DanceId]) -> List<Slot> {
  proved require recital.has_dances(order)
  claim are_slots_of(recital, timeline, order, result)

  var slots = List<Slot>(), start: Planned = timeline.free_at
  for position, dance in order {
    invariant slots.size == position and start == start_of(recital, timeline, order, position)

    // With max_dances, this is why the sum fits.
    invariant start <= timeline.free_at + position * u32.max_value()

    if timeline.endings.get(position) is some(end) {
      slots.push(Slot { start, end })
    } else {
      end = start + recital.dances[dance].length
      slots.push(Slot { start, end })
      start = end
    }
  }

  slots
}

spec fn are_slots_of(
  recital: Recital,
  timeline: Timeline,
  order: [DanceId],
  slots: [Slot],
) -> Bool {
  slots.size == order.size
    and every at, slot in slots { is_slot_at(recital, timeline, order, at, slot) }
}

spec fn is_slot_at(
  recital: Recital,
  timeline: Timeline,
  order: [DanceId],
  at: Int,
  slot: Slot,
) -> Bool {
  slot.start == start_of(recital, timeline, order, at)
    and slot.end == (timeline.endings.get(at) else start_of(recital, timeline, order, at + 1))
}
