// How a message's cases are told apart.
part of layout

data NumberedCase { number: u64, case: Size }

pub fn Message.case_named(self, name: Str) -> Int? {
  claim if result is some(case) { 0 <= case < @cases.size and @cases[case].name == name }
  claim every i, case in @cases {
    if case.name == name { result == i }
  }

  @cases.find_where(case => case.name == name)
}

// Returns the number to store in the tag for a case.
pub fn Message.tag_value(self, case: Int) -> u64 {
  require 0 <= case < @cases.size

  claim result == @numbers[case] and @case_of(result) == case

  @numbers[case]
}

// Returns the case that has this number, or none if no case has it.
pub fn Message.case_of(self, value: u64) -> Int? {
  claim if result is some(case) { 0 <= case < @cases.size and @numbers[case] == value }
  claim every case, number in @numbers {
    if number == value { result == case }
  }

  entry = try @by_number.get(@by_number.partition_point(entry => entry.number < value))
  if entry.number == value { entry.case } else { none }
}

fn index_by_number(numbers: [u64]) -> List<NumberedCase> {
  claim is_index_of(result, numbers)

  var index = List.filled_by(numbers.size, case => NumberedCase { number: numbers[case], case })
  index.sort_by(entry => entry.number)
  index
}

// Whether an index is in order, and has each case with its own number.
spec fn is_index_of(index: [NumberedCase], numbers: [u64]) -> Bool {
  (every j in 0..index.size {
    every i in 0..j { index[i].number <= index[j].number }
  })
    and (every entry in index { numbers.get(entry.case) == entry.number })
    and every case in 0..numbers.size {
      any entry in index { entry.case == case }
    }
}

pub spec fn are_distinct_numbers(numbers: [u64]) -> Bool {
  every j in 0..numbers.size {
    every i in 0..j { numbers[i] != numbers[j] }
  }
}

// Whether a niche is in the tag, and has no case's number. With a fallback that isn't enough, since
// other numbers stand for a case too.
pub spec fn Message.leaves_unused(self, niche: Niche) -> Bool {
  @fallback is none
    and niche.offset == @tag().offset
    and niche.size == @tag().layout.size
    and are_free(@numbers, niche.first, niche.last)
}

pub spec fn are_free(taken: [u64], first: Int, last: Int) -> Bool {
  every number in taken { not first <= number <= last }
}
