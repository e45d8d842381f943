// Who lives at Heapstead Hall, and what's kept where in its memory.
import ./bytecode { Cell, cell_count }
import ./pastime { Belonging, Room }
import ./stirring { tray_size }

pub table Suspect | full_name: Str  | pastime: Str {
  butler          | "Jumpworth"     | "polishing the spoons"
  cook            | "Mrs Carry"     | "shelling peas"
  maid            | "Polly Nomial"  | "folding napkins"
  colonel         | "Colonel Panic" | "refighting old campaigns"
  vicar           | "Reverend Void" | "renumbering the hymns"
  doctor          | "Dr Checksum"   | "counting pills"
  governess       | "Miss Parity"   | "marking sums"
  gardener        | "Old Stackpole" | "pruning binary trees"
}

// The colonel's name already says what he is.
pub fn Suspect.title(self) -> Text {
  if self is :colonel { @full_name } else { "{@full_name}, the {@name}" }
}

// The library has a shelf, and just past its end, a row of armchairs with a guest dozing in each.
pub const shelf: Cell = 0x10
pub const shelf_size = 4
pub const first_armchair: Cell = shelf + shelf_size
pub const guests: List<Str> = ["Lord Octet", "Lady Nibble", "Sir Little Endian", "Great-Aunt Ascii"]
pub const armchairs = List.filled_by(guests.size, i => first_armchair + Cell(i))
pub const shelf_mark: Cell = 0x18
pub const clock_hand: Cell = 0x19

// The things that the household passes around.
const first_thing: Cell = 0x20

const thing_names: List<Str> = [
  "sherry", "trifle", "soup", "kettle", "decanter", "ledger", "candle", "teapot",
  "gravy", "custard", "inkwell", "letter", "snuffbox", "telegram", "cocoa", "brandy",
  "marmalade", "pudding", "tonic", "menu", "lantern", "doorbell", "parcel", "claret",
  "mustard", "diary", "vase", "hatbox", "crumpet", "sugar", "port", "will",
]

pub fn things() -> List<Cell> { List.filled_by(thing_names.size, i => first_thing + Cell(i)) }

// Each suspect has a room, with a tray of odds and ends and then the cells of a pastime.
const first_room: Cell = 0x40
const room_size = 16

pub fn Suspect.room(self) -> Room { Room(first_room + Int(self) * room_size) }

pub fn Suspect.own(self, belonging: Belonging) -> Cell { pastime.cell_of(@room(), belonging) }

pub fn guest_at(cell: Cell) -> Str? { guests.get(Int(cell) - first_armchair) }

// What a witness calls a cell.
pub fn cell_name(cell: Cell) -> Str {
  cell_names.text[cell_names.starts[cell]..cell_names.starts[Int(cell) + 1]]
}

// The names end to end. A list of texts would have to be set up each time that the program starts.
data Names { text: Text, starts: [u16; cell_count + 1] }

const cell_names = list_names()

fn list_names() -> Names {
  var names = Names { text: "", starts: [0; cell_count + 1] }
  for cell in 0..cell_count {
    names.text += spell_name(Cell(cell))
    names.starts[cell + 1] = u16(names.text.size)
  }

  names
}

fn spell_name(cell: Cell) -> Text {
  if guest_at(cell) is some(guest) { return guest }
  if shelf <= cell < first_armchair { return "book {cell - shelf}" }
  if cell == shelf_mark { return "the shelf mark" }
  if cell == clock_hand { return "the clock hand" }
  if thing_names.get(Int(cell) - first_thing) is some(name) { return "the {name}" }
  for suspect in Suspect.all {
    offset = Int(cell) - suspect.room()
    if 0 <= offset < tray_size { return "the {suspect.name}'s tray[{offset}]" }
    if Belonging.all.get(offset - tray_size) is some(belonging) {
      return "the {suspect.name}'s {belonging.name}"
    }
  }

  "cell 0x{cell.hex(2)}"
}

// Finds a suspect by role or by any one word of their name, in any case.
pub fn find_suspect(word: Str) -> Suspect? {
  Suspect.all.first_where(suspect => {
    word.equals_no_case_ascii(suspect.name)
      or suspect.full_name.words().any(part => word.equals_no_case_ascii(part))
  })
}
