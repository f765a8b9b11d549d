stet 55 sha384:26ddffcae810c9e652173bd82c143449b901fbec22662ef3d37be99e9c436ea6b13803723d2f2c6d0cbd96cded67af8a

// All that this program may access. If its code needs more, stet check says what to add.
limits src/main.stet
  may read args

  // A sweep's tables all come from its one Room, which keeps them within --table-mib together.
  only src/sweep may use src/room.Room.new
  only src/room may use src/core_table.CoreTable.new
  only src/room, src/core_table may use src/filter.Filter.new
  only src/main, src/join may use src/state_table.StateTable.new
