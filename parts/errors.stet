// Why a type was refused, and where.
part of layout

// `path` has the names that lead from the outermost type to the one that's at fault.
pub data Error { path: List<Text>, problem: Problem }

pub type Problem =
  | invalid_alignment(Int)
  | negative_size(Int)
  | invalid_unused(Unused)
  | negative_count(Int)
  | duplicate_name(Text)
  | too_large
  // The name of a message's tag, which no field of its header has.
  | missing_tag(Text)
  // The name of a message's tag, which isn't a primitive of 1 to 8 bytes.
  | invalid_tag(Text)
  // A case, and its number, which doesn't fit the tag's bytes.
  | number_too_large(Text, u64)
  // A case, and its number, which is among the unused values of the tag's primitive.
  | unused_number(Text, u64)
  // Two cases in declared order, and the number that both have.
  | duplicate_number(Text, Text, u64)
  // The name of a message's fallback, which none of its cases has.
  | missing_fallback(Text)

Error is Shown {
  fn text(self) -> Text {
    reason = match @problem {
      :invalid_alignment(alignment) => "the alignment {alignment} isn't a power of two"
      :negative_size(size) => "the size {size} is negative"
      :invalid_unused(unused) =>
        "{unused.first} to {unused.last} isn't a range that the primitive can hold"
      :negative_count(count) => "the count {count} is negative"
      :duplicate_name(name) => "the name \"{name}\" is used twice"
      :too_large => "the size overflows, or is over the rules' max_size"
      :missing_tag(name) => "the tag \"{name}\" isn't in the header"
      :invalid_tag(name) => "the tag \"{name}\" isn't a primitive of 1 to 8 bytes"
      :number_too_large(case, number) => "the number {number} of \"{case}\" doesn't fit the tag"
      :unused_number(case, number) =>
        "the number {number} of \"{case}\" is among the tag's unused values"
      :duplicate_number(earlier, later, number) =>
        "\"{earlier}\" and \"{later}\" both have the number {number}"
      :missing_fallback(name) => "the fallback \"{name}\" isn't a case"
    }

    if @path.is_empty() { reason } else { "{@path.join(".")}: {reason}" }
  }
}

fn refusal(take problem: Problem) -> Error { Error { path: [], problem } }

// The same error, as it's seen from the type that has this member.
fn Error.inside(take self, name: Str) -> Error {
  @path.insert(0, name)
  self
}
