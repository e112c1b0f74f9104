// A program that uses the package. It shows how a sensor's status, which is a record, is laid out
// under two sets of rules. It also shows a command, which is a message whose layout the sensor's
// firmware has fixed. Then it marks a status in a buffer as faulty.
import layout { Layout, Primitive, Rules, Type, Unused }

type Scalar = bool | uint8 | uint16 | uint64 | percent

fn describe(scalar: Scalar) -> Primitive {
  match scalar {
    :bool => Primitive { size: 1, alignment: 1, unused: Unused { first: 2, last: 255 } }
    :uint8 => Primitive { size: 1, alignment: 1 }
    :uint16 => Primitive { size: 2, alignment: 2 }
    :uint64 => Primitive { size: 8, alignment: 8 }
    :percent => Primitive { size: 1, alignment: 1, unused: Unused { first: 101, last: 255 } }
  }
}

fn status() -> Type<Scalar> {
  sample: Type<Scalar> =
    :record([("levels", :array(:primitive(:uint16), 2)), ("humidity", :primitive(:percent))])

  :record([
    ("sensor", :primitive(:uint8)),
    ("time", :primitive(:uint64)),
    ("is_urgent", :primitive(:bool)),
    ("reading", :variant([("asleep", :record([])), ("faulty", :record([])), ("sample", sample)])),
  ])
}

fn command() -> Type<Scalar> {
  :message([("length", :primitive(:uint16)), ("kind", :primitive(:uint8))], "kind", [
    ("ping", 1, :record([])),
    ("wake_at", 129, :primitive(:uint64)),
  ])
}

// Prints a part's offset, its size and its name, and then its own parts in the order of their
// offsets.
fn show(name: Str, part: Layout, at: Int, depth: Int = 0) {
  print_row(at, part.size, depth, name)
  match part.shape {
    :primitive => {}
    // allow(may-not-terminate): each call is for a part of the layout, which is finite.
    :array(array) => show("first of {array.count}", array.item, at, depth + 1)
    :record(fields) => for field in fields.sorted_by(field => field.offset) {
      show(field.name, field.layout, at + field.offset, depth + 1)
    }
    :variant(variant) => {
      tag = variant.tag
      print_row(
        at + tag.offset,
        tag.size,
        depth + 1,
        if tag.host is none { "(tag)" } else { "(hidden tag)" },
      )
      for i, case in variant.cases {
        when = if variant.tag_value(i) is some(value) {
          "if the tag is {value}"
        } else {
          "otherwise"
        }

        show("{case.name}, {when}", case.layout, at + case.offset, depth + 1)
      }
    }
    :message(message) => {
      for field in message.header { show(field.name, field.layout, at + field.offset, depth + 1) }
      for i, case in message.cases {
        label = "{case.name}, if {message.tag().name} is {message.numbers[i]}"
        show(label, case.layout, at + case.offset, depth + 1)
      }
    }
  }
}

fn print_row(offset: Int, size: Int, depth: Int, label: Str) {
  Console.print("{"{offset}".pad_start(6)}{"{size}".pad_start(6)}  {"  ".repeat(depth)}{label}")
}

fn main() {
  Console.print("offset  size")
  show("as declared", layout.of(status(), describe), 0)
  compact = layout.of(status(), describe, Rules { reorder_fields: true, hide_tags: true })
  show("compact", compact, 0)
  show("command", layout.of(command(), describe), 0)

  var buffer = List.filled(compact.size, u8(0))
  reading = compact.locate([:field("reading")]) else panic("a status has a reading")
  :variant(variant) = reading.layout.shape else panic("a reading is a variant")
  faulty = variant.case_named("faulty") else panic("a reading can be faulty")
  variant.write_case(edit buffer, reading.offset, faulty, :little_endian)
  Console.print("A faulty sensor sends {buffer.map(byte => Int(byte))}")
}
