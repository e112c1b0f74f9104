// Compares `of` with the model, on random types that may be invalid or close to overflowing.
// They're drawn from a seed, since faults have to be rare enough that large types are still
// accepted.
import layout { Error, Primitive, Rules, TagSize, Unused }
import random { Rng }
import ./model { Plan }
import ./samples { Sample, empty, lay_out, most, variant, with_fallback }

type Outcome = accepted(Plan) | refused(Error)

fn outcome(type: Sample, rules: Rules) -> Outcome {
  :accepted(model.plan_of(lay_out(type, rules) catch error { return :refused(error) }))
}

fn expected(type: Sample, rules: Rules) -> Outcome {
  :accepted(model.plan(type, rules) catch error { return :refused(error) })
}

fn pick<T: Copy>(edit rng: Rng, choices: [T]) -> T { choices[rng.below(choices.size)] }

fn one_in(edit rng: Rng, odds: Int) -> Bool { rng.below(odds) == 0 }

fn random_rules(edit rng: Rng) -> Rules {
  Rules {
    reorder_fields: one_in(edit rng, 2),
    hide_tags: not one_in(edit rng, 3),
    min_tag_size: TagSize(pick(edit rng, [0, 0, 0, 0, 1, 2, 4, 8])),
    max_size: if one_in(edit rng, 8) { rng.below(64) } else { most },
  }
}

fn random_type(edit rng: Rng, depth: Int) -> Sample {
  if depth == 0 { return :primitive(random_primitive(edit rng)) }
  match rng.below(13) {
    0 => random_type(edit rng, 0)
    1..=4 => :record(random_members(edit rng, depth - 1))
    5 => :variant(random_members(edit rng, depth - 1))
    6 | 7 => {
      var cases = List.filled(rng.below(4), empty())
      cases.insert(rng.below(cases.size + 1), random_type(edit rng, depth - 1))
      variant(cases)
    }
    8 => :array(random_type(edit rng, depth - 1), random_count(edit rng))
    9..=11 => random_message(edit rng, depth - 1)
    else => known_or_same(random_type(edit rng, depth - 1), random_rules(edit rng))
  }
}

fn random_members(edit rng: Rng, depth: Int) -> List<(Text, Sample)> {
  var members = List<(Text, Sample)>()
  for i in 0..rng.below(6) {
    letters = if one_in(edit rng, 30) { rng.below(i + 1) } else { i }
    members.push(("a".repeat(letters), random_type(edit rng, rng.below(depth + 1))))
  }

  members
}

fn random_message(edit rng: Rng, depth: Int) -> Sample {
  size = if one_in(edit rng, 20) { pick(edit rng, [0, 9]) } else { pick(edit rng, [1, 1, 2, 3, 8]) }
  var tag: Sample = :primitive(Primitive {
    size,
    alignment: 1 << rng.below(4),
    unused: random_unused(edit rng, size),
  })

  if one_in(edit rng, 20) { tag = random_type(edit rng, depth) }
  if one_in(edit rng, 4) { tag = known_or_same(tag, Rules {}) }

  var header = random_members(edit rng, depth)
  if not one_in(edit rng, 20) { header.insert(rng.below(header.size + 1), ("kind", tag)) }
  payloads = random_members(edit rng, depth)
  cases = payloads.map(((name, type)) => (name, random_number(edit rng, size), type))
  message: Sample = :message(header, "kind", cases)
  if not one_in(edit rng, 3) { return message }

  is_missing = cases.is_empty() or one_in(edit rng, 10)
  with_fallback(message, if is_missing { "kind" } else { cases[rng.below(cases.size)].0 })
}

fn known_or_same(type: Sample, rules: Rules) -> Sample {
  :known(lay_out(type, rules) catch _ { return type })
}

// Numbers are near the ends or the middle of the tag's range, so that they clash.
fn random_number(edit rng: Rng, size: Int) -> u64 {
  top = largest(max(size, 1))
  near = u64(rng.below(4))
  if top < u64.max_value() and one_in(edit rng, 30) { return top + 1 }
  pick(edit rng, [near, top - near, top / 2 - 1 + near, top / 4 * near])
}

fn largest(size: Int) -> u64 {
  if 0 <= size < 8 { (u64(1) << (8 * size)) - 1 } else { u64.max_value() }
}

fn random_count(edit rng: Rng) -> Int {
  if one_in(edit rng, 20) { return pick(edit rng, [-1, Int.min_value()]) }
  if one_in(edit rng, 3) { return (most >> rng.below(63)) - 1 + rng.below(2) }
  rng.below(4)
}

fn random_primitive(edit rng: Rng) -> Primitive {
  var size = pick(edit rng, [0, 1, 1, 1, 2, 2, 3, 4, 8, 12]), alignment = 1 << rng.below(4)
  match rng.below(80) {
    0 => size = pick(edit rng, [-1, Int.min_value()])
    1 => alignment = pick(edit rng, [0, -4, 3, 12, Int.min_value(), most])
    2..=4 => alignment = 1 << (60 + rng.below(3))
    5..=12 => size = (most >> rng.below(3)) - rng.below(24)
    else => {}
  }

  Primitive { size, alignment, unused: random_unused(edit rng, size) }
}

// Ranges are short, so that they run out, or else reach the largest number that the size allows.
fn random_unused(edit rng: Rng, size: Int) -> Unused? {
  top = largest(size)
  few = min(u64(rng.below(3)), top)
  match rng.below(100) {
    0 => Unused { first: 1, last: 0 }
    1 if top < u64.max_value() => Unused { first: 0, last: top + 1 }
    2..=19 => Unused { first: 0, last: few }
    20..=39 => Unused { first: top - few, last: top }
    40..=49 => Unused { first: few, last: top }
    else => none
  }
}

test "a type gets the model's layout, or the model's error" (seed: u32) {
  var rng = random.new(seed)
  for _ in 0..20 {
    type = random_type(edit rng, 4)
    rules = random_rules(edit rng)
    expect outcome(type, rules) == expected(type, rules)

    // A limit that's drawn by itself seldom falls right at the type's size.
    :accepted(plan) = expected(type, rules) else continue
    for max_size in [Int(plan.size), max(Int(plan.size) - 1, 0)] {
      tight = Rules { ..rules, max_size }
      expect outcome(type, tight) == expected(type, tight)
    }
  }
}

test "the random types meet every outcome, so the comparison doesn't pass by refusing them all" {
  var rng = random.new(1), seen = Map<Text, Int>()
  for _ in 0..4_000 {
    type = random_type(edit rng, 4)
    seen.increment(match expected(type, random_rules(edit rng)) {
      :accepted(_) if type is :known(_) => "known"
      :accepted(plan) if plan.size > most - 64 => "nearly overflows"
      :accepted(plan) if plan.host is not none => "hidden tag"
      :accepted(plan) if plan.fallback is not none => "fallback"
      :accepted(plan) if plan.tag_position is not none => "message"
      :accepted(_) => "plain"
      :refused(error) => match error.problem {
        :invalid_alignment(_) => "invalid alignment"
        :negative_size(_) => "negative size"
        :invalid_unused(_) => "invalid unused"
        :negative_count(_) => "negative count"
        :duplicate_name(_) => "duplicate name"
        :too_large => "too large"
        :missing_tag(_) => "missing tag"
        :invalid_tag(_) => "invalid tag"
        :number_too_large(_, _) => "number too large"
        :unused_number(_, _) => "unused number"
        :duplicate_number(_, _, _) => "duplicate number"
        :missing_fallback(_) => "missing fallback"
      }
    })
  }

  expect seen.size == 18 and seen.all((_, count) => count >= 10)
}
