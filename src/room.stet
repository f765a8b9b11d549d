// The memory that a sweep's tables may take, all together.
//
// Only a Room makes a table, and it lends that to a closure, which can't copy or keep it. The Room
// is being edited meanwhile, so it can't make a second table or be shared out. package.stet stops
// other modules from making a table for themselves.
import parallel
import ./core_table { CoreTable }
import ./filter { Filter }
import ./state_table { Capacity }

// In entries of 16 bytes. A table's filter has at most a word for each.
pub type RoomSize = Int where 2 <= it <= 0xffff_ffff

pub type CoreCount = Int where it >= 1

pub unique type Room { pub readonly size: RoomSize, pub readonly core_count: CoreCount }

// Returns none if the cores' shares would be too small to use.
pub fn Room.new(capacity: Capacity, core_count: CoreCount) -> Room? {
  claim if result is some(room) {
    room.size == capacity and room.core_count == core_count
  } else {
    capacity < 2 * core_count
  }

  if capacity / core_count < 2 { return none }
  Room { size: capacity, core_count }
}

pub fn Room.share_size(self) -> RoomSize {
  claim result * @core_count <= @size

  @size / @core_count
}

// Runs the tasks on all cores, and lends each one a core's share of the room.
pub inline fn Room.share_out<T, E>(
  edit self,
  task_count: Int,
  task: pure fn(Int, edit Room) -> T fails E,
) -> List<T> {
  parallel.filled_by(task_count, number => {
    var share = @share()
    task(number, edit share)
  })
}

fn Room.share(self) -> Room {
  claim result.size * @core_count <= @size and result.core_count == @core_count

  Room { size: @share_size(), core_count: @core_count }
}

pub inline fn Room.with_table<T: Owned, E>(
  edit self,
  states: [u32],
  use: fn(CoreTable) -> T fails E,
) -> T {
  claim before CoreTable.new(_, size) { size == old @size }

  use(CoreTable.new(states, @size))
}

pub inline fn Room.with_filter<E>(edit self, states: [u32], use: fn(Filter) fails E) {
  claim before Filter.new(_, size) { size == old @size }

  use(Filter.new(states, @size))
}
