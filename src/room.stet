// The memory that one of a sweep's tables may take. No table can be made without a Room, and a Room
// can only be had as a share of the whole.
import ./state_table { Capacity }

// In entries of 16 bytes. A table's filter has at most a word for each.
pub type RoomSize = Int where 2 <= it <= 0xffff_ffff

pub type Room { pub readonly size: RoomSize }

// Returns none if the shares would be too small to use.
pub fn Room.share(capacity: Capacity, table_count: Int) -> Room? {
  require table_count >= 1
  claim if result is some(room) {
    room.size * table_count <= capacity
  } else {
    capacity < 2 * table_count
  }

  Room { size: try RoomSize.of(capacity / table_count) }
}
