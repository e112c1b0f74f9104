// Finds a nested part of a layout.
part of layout

// A way down from a type to one of its parts. In a message, `field` leads into the header and
// `case` into a payload.
pub type Step = field(Text) | item(Int) | case(Text)

// A part of a layout, with its offset from the start of that layout.
pub data Place { offset: ByteCount, layout: Layout }

// Returns the part that a path leads to, or none if the type has no such part.
pub fn Layout.locate(self, path: [Step]) -> Place? {
  claim if result is some(place) {
    @follow(path) is some(end)
      and end.offset == place.offset
      and identical(end.layout, place.layout)
  } else {
    @follow(path) is none
  }

  // However deep a part is, it's aligned and lies inside the whole.
  claim if result is some(place) {
    place.offset % place.layout.alignment == 0
      and @alignment % place.layout.alignment == 0
      and place.offset + place.layout.size <= @size
  }

  var place = Place { offset: 0, layout: self }
  for at, step in path {
    invariant @follow(path[..at]) is some(end)
      and end.offset == place.offset
      and identical(end.layout, place.layout)
    invariant place.offset % place.layout.alignment == 0 and place.layout.alignment <= @alignment

    inner = try place.layout.step(step)
    proof divides_stricter(inner.layout.alignment, place.layout.alignment)
    place = Place { offset: place.offset + inner.offset, layout: inner.layout }
  }

  place
}

fn Layout.step(self, step: Step) -> Place? {
  claim if result is some(place) {
    place.offset % place.layout.alignment == 0
      and place.layout.alignment <= @alignment
      and place.offset + place.layout.size <= @size
  }

  // `follow` calls this too, so these are what say that a path leads to the part that it names.
  claim if result is some(place) { @has_part(step, place) }
  claim every place: Place {
    if @has_part(step, place) { identical(result, place) }
  }

  match step {
    :field(name) => match @shape {
      :record(fields) => place_named(fields, name)
      :message(message) => place_named(message.header, name)
      :primitive | :array(_) | :variant(_) => none
    }
    :case(name) => match @shape {
      :variant(variant) => place_named(variant.cases, name)
      :message(message) => place_named(message.cases, name)
      :primitive | :array(_) | :record(_) => none
    }
    :item(index) => {
      :array(array) = @shape else return none
      if not 0 <= index < array.count { return none }
      Place { offset: index * array.stride, layout: array.item }
    }
  }
}

fn place_named(fields: [Field], name: Str) -> Place? {
  field = fields[try position_named(fields, name)]
  Place { offset: field.offset, layout: field.layout }
}

fn position_named(fields: [Field], name: Str) -> Int? {
  fields.find_where(field => field.name == name)
}

// Whether this is the position of the only field that has this name, or none if no field has it.
pub spec fn is_position_named(found: Int?, fields: [Field], name: Str) -> Bool {
  (if found is some(at) { 0 <= at < fields.size and fields[at].name == name } else { true })
    and every i, field in fields { field.name != name or found == i }
}

// Whether a step names one of a layout's own parts, and this place is that part.
pub spec fn Layout.has_part(self, step: Step, place: Place) -> Bool {
  match step {
    :field(name) => (@shape is :record(fields) and any field in fields { field.is_at(name, place) })
      or (@shape is :message(message) and any field in message.header { field.is_at(name, place) })
    :case(name) => (@shape is :variant(variant)
        and any case in variant.cases { case.is_at(name, place) })
      or (@shape is :message(message) and any case in message.cases { case.is_at(name, place) })
    :item(index) => @shape is :array(array)
      and 0 <= index < array.count
      and place.offset == index * array.stride
      and identical(place.layout, array.item)
  }
}

pub spec fn Field.is_at(self, name: Text, place: Place) -> Bool {
  @name == name and @offset == place.offset and identical(@layout, place.layout)
}

pub spec data PathEnd { offset: Int, layout: Layout }

// Where a path leads, a step at a time.
pub spec fn Layout.follow(self, path: [Step]) -> PathEnd? {
  last = path.last() else return PathEnd { offset: 0, layout: self }
  parent = try @follow(path[..path.size - 1])
  inner = try parent.layout.step(last)
  PathEnd { offset: parent.offset + inner.offset, layout: inner.layout }
}

proof fn divides_stricter(alignment: Alignment, stricter: Alignment) {
  require alignment <= stricter
  claim stricter % alignment == 0
}

// Two parts never overlap if their paths fork at a field or an item, so a message's payloads never
// touch its header. The only others are a part and one that it contains, and parts of different
// cases, which never exist together.
pub proof fn parts_never_overlap(root: Layout, a: [Step], b: [Step], fork: Size) {
  require fork < a.size, fork < b.size, a[..fork] == b[..fork], a[fork] != b[fork]
  require a[fork] is not :case(_) or b[fork] is not :case(_)

  claim if root.locate(a) is some(x) and root.locate(b) is some(y) {
    are_apart(x.offset, x.layout.size, y.offset, y.layout.size)
  }

  stays_inside(root, a, fork + 1)
  stays_inside(root, b, fork + 1)
  if root.follow(a[..fork]) is some(parent) { siblings_are_apart(parent.layout, a[fork], b[fork]) }
}

proof fn siblings_are_apart(parent: Layout, a: Step, b: Step) {
  require a != b, a is not :case(_) or b is not :case(_)
  claim if parent.step(a) is some(x) and parent.step(b) is some(y) {
    are_apart(x.offset, x.layout.size, y.offset, y.layout.size)
  }
}

// A path ends inside each part that it passes through.
proof fn stays_inside(root: Layout, path: [Step], count: Int) {
  require 0 <= count <= path.size
  claim if root.follow(path) is some(end) {
    root.follow(path[..count]) is some(outer)
      and outer.offset <= end.offset
      and end.offset + end.layout.size <= outer.offset + outer.layout.size
  }

  if count < path.size { stays_inside(root, path[..path.size - 1], count) }
}
