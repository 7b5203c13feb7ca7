// A calculator's dozen areas compete for 72 bytes. Each line of output draws the memory, with an
// area's symbol for each of its bytes and a dot for each spare one.
import stacks { Memory }

table Area  | symbol: Str {
  operands  | "N"
  operators | "+"
  history   | "H"
  list_1    | "1"
  list_2    | "2"
  list_3    | "3"
  list_4    | "4"
  list_5    | "5"
  list_6    | "6"
  graph     | "G"
  program   | "P"
  input     | "I"
}

const operands = Int(Area.operands)
const history = Int(Area.history)
const list = Int(Area.list_1)
const program = Int(Area.program)
const input = Int(Area.input)

fn show(memory: Memory, label: Str) {
  var picture = ""
  for index, area in Area.all {
    picture.add(area.symbol.repeat(memory.size(index)) + ".".repeat(memory.gap(index)))
  }

  Console.print("{label.pad_end(16)}{picture} {memory.bytes_moved} moved")
}

fn pop_number(edit memory: Memory) -> u32 {
  var bytes = [u8(0); 4]
  if not memory.pop_into(operands, edit bytes) { panic("an operand is missing") }
  bytes.load_le32(0)
}

fn main() {
  var memory = Memory(72, Area.all.size)
  memory.extend(input, "6*7")
  show(memory, "type 6*7")

  memory.extend(operands, u32(6).le_bytes())
  memory.extend(operands, u32(7).le_bytes())
  show(memory, "push 6 and 7")

  product = pop_number(edit memory) * pop_number(edit memory)
  memory.extend_from(history, input, 0, memory.size(input))
  memory.extend(history, "={product}")
  memory.truncate(input, 0)
  show(memory, "log the answer")

  memory.extend(program, "For(X,1,9):End")
  memory.insert(program, 11, "Disp X:")
  show(memory, "write a program")

  memory.grow_by(list, 32, 0)
  show(memory, "make a list")

  memory.grow_by(list, 16, 0) catch full { Console.print("extend the list: {full}") }
  Console.print("history: {memory.bytes(history).utf8_lossy()}")
  memory.truncate(history, 0)
  memory.grow_by(list, 16, 0)
  show(memory, "clear, retry")

  Console.print("program: {memory.bytes(program).utf8_lossy()}")
}
