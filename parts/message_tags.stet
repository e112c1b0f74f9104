// How a message's cases are told apart.
part of layout

data NumberedCase { number: u64, case: Size }

type NumberFault = too_large | unused

// Why a tag's primitive can't take a number, or none if it can.
fn number_fault(tag: Layout, number: u64) -> NumberFault? {
  claim (result is none) == tag.can_take(number)

  if number > largest_number(tag.size) { return :too_large }
  if tag.niche is some(unused) and unused.first <= number <= unused.last { return :unused }
  none
}

pub fn Message.case_named(self, name: Str) -> Int? {
  claim is_position_named(result, @cases, name)

  position_named(@cases, name)
}

// Returns the number to store in the tag for a case.
pub fn Message.tag_value(self, case: Int) -> u64 {
  require 0 <= case < @cases.size

  claim result == @numbers[case] and @case_of(result) == case

  @numbers[case]
}

// Returns the case that has this number, or else the fallback. It's none if there's no fallback, or
// if the tag's primitive can't take the number.
pub fn Message.case_of(self, value: u64) -> Int? {
  claim if result is some(case) { 0 <= case < @cases.size and @reads_as(value, case) }
  claim every case in 0..@cases.size {
    if @reads_as(value, case) { result == case }
  }

  // With a fallback, every number that the tag's primitive can take is some case, and no other is.
  claim if @fallback is not none { (result is not none) == @tag().layout.can_take(value) }

  if @owner_of(value) is some(case) { return case }
  fallback = try @fallback
  if number_fault(@tag().layout, value) is none { fallback } else { none }
}

// Whether a number is this case's own, or the case is the fallback and the number is one that the
// tag's primitive can take and that no case has.
pub spec fn Message.reads_as(self, number: Int, case: Int) -> Bool {
  value = u64.of(number) else return false
  @numbers.get(case) == value
    or (@fallback is some(fallback)
      and fallback == case
      and @tag().layout.can_take(value)
      and not @numbers.has(value))
}

// The case whose own number this is.
fn Message.owner_of(self, value: u64) -> Int? {
  claim if result is some(case) { 0 <= case < @cases.size and @numbers[case] == value }
  claim every case, number in @numbers {
    if number == value { result == case }
  }

  entry = try @by_number.get(@by_number.partition_point(entry => entry.number < value))
  if entry.number == value { entry.case } else { none }
}

fn index_by_number(numbers: [u64]) -> List<NumberedCase> {
  claim is_index_of(result, numbers)

  var index = List.filled_by(numbers.size, case => NumberedCase { number: numbers[case], case })
  index.sort_by(entry => entry.number)
  index
}

// Whether an index is in order, and has each case with its own number.
spec fn is_index_of(index: [NumberedCase], numbers: [u64]) -> Bool {
  (every j in 0..index.size {
    every i in 0..j { index[i].number <= index[j].number }
  })
    and (every entry in index { numbers.get(entry.case) == entry.number })
    and every case in 0..numbers.size {
      any entry in index { entry.case == case }
    }
}

pub spec fn are_distinct_numbers(numbers: [u64]) -> Bool {
  every j in 0..numbers.size {
    every i in 0..j { numbers[i] != numbers[j] }
  }
}
