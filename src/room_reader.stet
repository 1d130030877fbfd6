// Collects the new building from a survey's room and cabinet lines.
import ./cabinets
import ./measures { Units, mistake }
import ./names { Names, as_seen }
import ./size_limits { Excess }
import ./surveys { Room, Shelf }

pub data RoomLine { name: Text, line_number: Size }

// This is only known at the next room line or at the end, so it says which line is at fault.
pub data EmptyRoom { line: RoomLine }

pub fn EmptyRoom.message(self) -> Text {
  "room {@line.name} needs a cabinet below it, as in 'cabinet A: 5 x 900 mm'"
}

// The room that cabinet lines are added to. `line` is none in a survey without rooms.
data OpenRoom {
  line: RoomLine? = none,
  cabinets: List<Text> = [],
  cabinet_names: Names = Names(),
  shelves: List<Shelf> = [],
}

pub type RoomReader {
  closed: List<Room> = [],
  open: OpenRoom = OpenRoom {},
  room_names: Names = Names(),
  indexes: Map<Text, Size> = Map(),  // each room's place in the list, by its name as it's seen
  shelves_left: Int,                 // how many more may be read, in any room
}

pub fn RoomReader.new(most_shelves: Int) -> RoomReader { RoomReader { shelves_left: most_shelves } }

pub fn RoomReader.has_room_line(self) -> Bool { @open.line is not none }

pub fn RoomReader.has_cabinet(self) -> Bool { not @open.cabinets.is_empty() }

pub fn RoomReader.read_room(edit self, name: Str, details: Str, line_number: Size) {
  @close_room()
  if not details.is_blank() {
    fail mistake("a room's line ends at its colon, as in 'room 214:'")
  }

  @room_names.introduce("room", name, line_number)
  @indexes[as_seen(name)] = @closed.size
  @open.line = RoomLine { name, line_number }
}

pub fn RoomReader.read_cabinet(
  edit self,
  units: Units,
  name: Str,
  details: Str,
  line_number: Size,
) {
  owner = @open.line.map(line => "room {line.name}")
  @open.cabinet_names.introduce("cabinet", name, line_number, owner)
  groups = cabinets.read_shelves(units, details, most: @shelves_left) else fail Excess.listed

  cabinet = @open.cabinets.size
  @open.cabinets.push(name)
  var number: Size = 0
  for group in groups {
    @shelves_left -= group.count
    for _ in 0..group.count {
      number += 1
      @open.shelves.push(Shelf { cabinet, number, width: group.width })
    }
  }
}

// Returns the index of the room that "to room" names.
pub fn RoomReader.find(self, name: Str) -> Size {
  if name.is_empty() { fail mistake("expected a name after 'to room'") }
  @indexes.get(as_seen(name)) else fail mistake("no room above this line is called '{name}'")
}

// Returns the rooms, of which there are none if there was no cabinet.
pub fn RoomReader.finish(take self) -> List<Room> {
  @close_room()
  take @closed
}

// Makes a room of the cabinets since the last room line, or of them all if there's no such line.
fn RoomReader.close_room(edit self) {
  OpenRoom { line, cabinets, shelves, .. } = replace(edit @open, OpenRoom {})
  if cabinets.is_empty() {
    if line is some(given) { fail EmptyRoom { line: given } }
    return
  }

  // allow(slow-guard): each shelf is checked once, when its room is closed.
  @closed.push(Room { name: line?.name, cabinets, shelves })
}
