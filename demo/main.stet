// Sends chat messages through a ring that's smaller than some of them, and shows what the reader
// does after each fill. One sender has a looser limit than the reader does.
import bufring { Reader, Ring, encode }

type Name = Text where it.size <= 8

data Message { id: u16, from: Name, text: Text } where text.size <= 24
data LooseMessage { id: u16, from: Name, text: Text } where text.size <= 200

fn read_what_arrived(edit reader: Reader<Message>, edit ring: Ring) {
  loop {
    next = reader.next(edit ring) catch refusal {
      Console.print(
        "  refused, with {ring.unread_size().with_noun("byte", "bytes")} unread: {refusal}"
      )
      reader.skip()
      continue
    }

    message = next else return
    Console.print("  message {message.id} from {message.from}: {message.text}")
  }
}

fn main() {
  stream = concat([
    encode(Message { id: 1, from: "ann", text: "hi" }),
    encode(Message { id: 2, from: "bo", text: "this spans three buffers" }),
    encode(LooseMessage { id: 3, from: "mallory", text: "spam ".repeat(8) }),
    encode(Message { id: 4, from: "ann", text: "bye" }),
  ])

  var ring = Ring.new(2, 16), reader = Reader<Message>.new(), sent: Size = 0
  while sent < stream.size {
    written = ring.write(stream[sent..])
    sent += written
    Console.print("wrote {written} bytes")
    read_what_arrived(edit reader, edit ring)
  }

  Console.print("{ring.fill_count} buffers were filled, and {ring.return_count} came back")
}
