// Checks and lays out each of a type's fields or cases, before any of them has an offset.
part of layout

// This is inline so that each level of a nested type takes one stack frame, and not two.
inline fn lay_out_members<P: Owned, E>(
  types: [(Text, Type<P>)],
  describe: fn(P) -> Primitive fails E,
  rules: Rules,
) -> List<Member> fails Error | E {
  claim if are_acceptable(types, describe, rules) { succeeds }
  claim if succeeds { are_laid_out(result, types, types.size, describe, rules) }

  // This can't be part of `are_laid_out`, since the proof of `of` can't use a spec that calls it.
  claim if succeeds {
    every i, member in result {
      of(types[i].1, describe, rules) returns alone and identical(member.layout, alone)
    }
  }

  var members = List<Member>(), names = Set<Str>()
  members.reserve(types.size)
  for at, (name, type) in types {
    invariant are_laid_out(members, types, at, describe, rules) and are_names_of(names, members)

    add_unique_name(edit names, name)
    members.push(lay_out_member(name, type, describe, rules))
  }

  members
}

// Takes the same steps for a message's cases, whose numbers also have to suit the tag and differ.
fn lay_out_cases<P: Owned, E>(
  types: [(Text, u64, Type<P>)],
  tag: Layout,
  describe: fn(P) -> Primitive fails E,
  rules: Rules,
) -> List<Member> fails Error | E {
  spec payloads = without_numbers(types)
  spec are_numbers_valid = are_distinct_numbers(types.map(case => case.1))
    and every case in types { tag.can_take(case.1) }

  claim if are_numbers_valid and are_acceptable(payloads, describe, rules) { succeeds }
  claim if succeeds {
    are_numbers_valid and are_laid_out(result, payloads, types.size, describe, rules)
  }

  claim if succeeds {
    every i, case in result {
      of(types[i].2, describe, rules) returns alone and identical(case.layout, alone)
    }
  }

  var cases = List<Member>(), names = Set<Str>(), owners = Map<u64, Str>()
  cases.reserve(types.size)
  for at, (name, number, type) in types {
    invariant are_laid_out(cases, payloads, at, describe, rules) and are_names_of(names, cases)
    invariant every j in 0..at {
      owners.has(types[j].1)
        and tag.can_take(types[j].1)
        and every i in 0..j { types[i].1 != types[j].1 }
    }

    invariant every seen, _ in owners {
      any i in 0..at { types[i].1 == seen }
    }

    add_unique_name(edit names, name)
    check_number(name, number, tag)
    if owners.put(number, name) is some(earlier) {
      fail refusal(:duplicate_number(earlier, name, number))
    }

    cases.push(lay_out_member(name, type, describe, rules))
  }

  cases
}

fn add_unique_name(edit names: Set<Str>, name: Str) fails Error {
  from name

  if not names.add(name) { fail refusal(:duplicate_name(name)) }
}

fn check_number(case: Str, number: u64, tag: Layout) fails Error {
  claim succeeds == tag.can_take(number)

  fault = number_fault(tag, number) else return
  match fault {
    :too_large => fail refusal(:number_too_large(case, number))
    :unused => fail refusal(:unused_number(case, number))
  }
}

// A refusal gets the member's name in its path. A failure of `describe` doesn't, even if it's an
// Error too.
fn lay_out_member<P: Owned, E>(
  name: Str,
  type: Type<P>,
  describe: fn(P) -> Primitive fails E,
  rules: Rules,
) -> Member fails Error | E {
  claim if is_well_formed(type, describe) and fits_as_declared(type, describe, rules) { succeeds }
  claim if succeeds {
    result.name == name
      and result.layout.is_right_for(type, describe, rules)
      and of(type, describe, rules) returns alone
      and identical(result.layout, alone)
  }

  layout = of(type, describe, rules) catch Error(error) { fail error.inside(name) }
  Member { name, layout }
}

spec fn without_numbers<P: Owned>(cases: [(Text, u64, Type<P>)]) -> [(Text, Type<P>)] {
  cases.map(case => (case.0, case.2))
}

// Whether no name is repeated, and each type is one that `of` has to accept.
spec fn are_acceptable<P: Owned, E>(
  types: [(Text, Type<P>)],
  describe: fn(P) -> Primitive fails E,
  rules: Rules,
) -> Bool {
  are_distinct(types.map(member => member.0)) and every member in types {
    is_well_formed(member.1, describe) and fits_as_declared(member.1, describe, rules)
  }
}

// Whether these members are the first `count` of those that were described, and no name is
// repeated.
spec fn are_laid_out<P: Owned, E>(
  members: [Member],
  types: [(Text, Type<P>)],
  count: Int,
  describe: fn(P) -> Primitive fails E,
  rules: Rules,
) -> Bool {
  claim if result and count == types.size {
    are_distinct(types.map(member => member.0))
      and every member in types { is_well_formed(member.1, describe) }
  }

  members.size == count <= types.size
    and have_distinct_names(members)
    and every i, member in members {
      member.name == types[i].0 and member.layout.is_right_for(types[i].1, describe, rules)
    }
}

// What `of` claims when it succeeds, gathered up for the proof about a type's members.
spec fn Layout.is_right_for<P: Owned, E>(
  self,
  type: Type<P>,
  describe: fn(P) -> Primitive fails E,
  rules: Rules,
) -> Bool {
  @is_of(type, describe)
    and @is_within(type, rules.max_size)
    and @extent().shrinks(declared_extent(type, describe, rules), rules)
    and is_well_formed(type, describe)
    and (fits_as_declared(type, describe, rules) or rules.reorder_fields)
}

// Whether a set has the members' names, and no others.
spec fn are_names_of(names: Set<Str>, members: [Member]) -> Bool {
  (every member in members { names.has(member.name) }) and every name in names {
    any member in members { member.name == name }
  }
}
