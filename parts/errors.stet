// Why a type was refused, and where.
part of layout

// `path` has the names that lead from the outermost type to the one that's at fault.
pub data Error { path: List<Text>, problem: Problem }

pub type Problem =
  | invalid_alignment(Int)
  | negative_size(Int)
  | invalid_unused(Unused)
  | negative_count(Int)
  | duplicate_name(Text)
  | too_large

Error is Shown {
  fn text(self) -> Text {
    reason = match @problem {
      :invalid_alignment(alignment) => "the alignment {alignment} isn't a power of two"
      :negative_size(size) => "the size {size} is negative"
      :invalid_unused(unused) =>
        "{unused.first} to {unused.last} isn't a range that the primitive can hold"
      :negative_count(count) => "the count {count} is negative"
      :duplicate_name(name) => "the name \"{name}\" is used twice"
      :too_large => "the size overflows, or is over the rules' max_size"
    }

    if @path.is_empty() { reason } else { "{@path.join(".")}: {reason}" }
  }
}

fn refusal(take problem: Problem) -> Error { Error { path: [], problem } }

// The same error, as it's seen from the type that has this member.
fn Error.inside(take self, name: Str) -> Error {
  @path.insert(0, name)
  self
}
