// How a dump's gains depart from its drive's reference values.
import ./dump { Gain, Name }
import ./fixed { Fixed }
import ./reference { Expected, Values }
import ./rules { meets, meets_in_some_format }

// None stands for a side that doesn't have the gain.
pub data Deviation { name: Name, dumped: Fixed?, expected: Expected? }

spec fn meets_reference(name: Name, value: Fixed, values: Values) -> Bool {
  values.get(name) is some(expected) and meets(value, expected.rule)
}

// Whether the dump and the reference really have what `found` says, and really disagree.
spec fn is_real(found: Deviation, gains: [Gain], values: Values) -> Bool {
  found.expected == values.get(found.name) and match found.dumped {
    some(value) =>
      gains.has(Gain { name: found.name, value }) and not meets_reference(found.name, value, values)
    none => found.expected is not none and not gains.any(gain => gain.name == found.name)
  }
}

spec fn has_each_differing(found: [Deviation], gains: [Gain], values: Values) -> Bool {
  every gain in gains {
    meets_reference(gain.name, gain.value, values) or found.has(Deviation {
      name: gain.name,
      dumped: gain.value,
      expected: values.get(gain.name),
    })
  }
}

spec fn has_each_missing(found: [Deviation], gains: [Gain], values: Values) -> Bool {
  every name: Name {
    if values.get(name) is some(expected) and not gains.any(gain => gain.name == name) {
      found.has(Deviation { name, dumped: none, expected })
    }
  }
}

// `found` has just the gains that the reference doesn't allow, or that one side lacks.
pub spec fn are_just(found: [Deviation], gains: [Gain], values: Values) -> Bool {
  (every deviation in found { is_real(deviation, gains, values) })
    and has_each_differing(found, gains, values)
    and has_each_missing(found, gains, values)
}

spec fn lacks_none(gains: [Gain], values: Values) -> Bool {
  every name: Name {
    values.get(name) is none or gains.any(gain => gain.name == name)
  }
}

// The dump and the reference have the same gains, and it allows each value.
pub spec fn agree(gains: [Gain], values: Values) -> Bool {
  (every gain in gains { meets_reference(gain.name, gain.value, values) })
    and lacks_none(gains, values)
}

// The same, except that for `nearest`, a value may have to be put in another format first.
pub spec fn agree_in_some_formats(gains: [Gain], values: Values) -> Bool {
  (every gain in gains {
    values.get(gain.name) is some(expected) and meets_in_some_format(gain.value, expected.rule)
  }) and lacks_none(gains, values)
}

pub proof fn none_if_they_agree(found: [Deviation], gains: [Gain], values: Values) {
  require are_just(found, gains, values)
  claim found.is_empty() == agree(gains, values)
}

// Returns the dump's deviating gains in its own order, and then the gains that it lacks, in the
// order of their lines.
pub fn find(gains: [Gain], values: Values) -> List<Deviation> {
  claim are_just(result, gains, values)

  differing(gains, values) + missing(gains, values)
}

fn differing(gains: [Gain], values: Values) -> List<Deviation> {
  claim every found in result { is_real(found, gains, values) }
  claim has_each_differing(result, gains, values)

  var deviations = List<Deviation>()
  for gain in gains {
    expected = values.get(gain.name)
    if expected is some(line) and line.rule.allows(gain.value) { continue }
    deviations.push(Deviation { name: gain.name, dumped: gain.value, expected })
  }

  deviations
}

fn missing(gains: [Gain], values: Values) -> List<Deviation> {
  claim every found in result { is_real(found, gains, values) }
  claim has_each_missing(result, gains, values)

  values.other_than(dump.names(gains))
    .map(((name, expected)) => Deviation { name, dumped: none, expected })
}
