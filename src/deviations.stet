// How a dump's gains depart from its drive's reference values.
import ./dump { Gain, Name }
import ./fixed { Fixed, is_same_value }
import ./reference { Values }

// None stands for a side that doesn't have the gain.
pub data Deviation { name: Name, dumped: Fixed?, expected: Fixed? }

spec fn equals_reference(name: Name, value: Fixed, values: Values) -> Bool {
  values.get(name) is some(expected) and is_same_value(value, expected)
}

// Whether the dump and the reference really have what `found` says, and really disagree.
spec fn is_real(found: Deviation, gains: [Gain], values: Values) -> Bool {
  found.expected == values.get(found.name) and match found.dumped {
    some(value) => gains.has(Gain { name: found.name, value })
      and not equals_reference(found.name, value, values)
    none => values.has(found.name) and not gains.any(gain => gain.name == found.name)
  }
}

spec fn has_each_differing(found: [Deviation], gains: [Gain], values: Values) -> Bool {
  every gain in gains {
    equals_reference(gain.name, gain.value, values) or found.has(Deviation {
      name: gain.name,
      dumped: gain.value,
      expected: values.get(gain.name),
    })
  }
}

spec fn has_each_missing(found: [Deviation], gains: [Gain], values: Values) -> Bool {
  every name, expected in values {
    gains.any(gain => gain.name == name) or found.has(Deviation { name, dumped: none, expected })
  }
}

// `found` has just the gains that differ, or that one side lacks.
pub spec fn are_just(found: [Deviation], gains: [Gain], values: Values) -> Bool {
  (every deviation in found { is_real(deviation, gains, values) })
    and has_each_differing(found, gains, values)
    and has_each_missing(found, gains, values)
}

// The dump and the reference have the same gains, at the same values.
pub spec fn agree(gains: [Gain], values: Values) -> Bool {
  (every gain in gains { equals_reference(gain.name, gain.value, values) })
    and every name, _ in values { gains.any(gain => gain.name == name) }
}

pub proof fn none_if_they_agree(found: [Deviation], gains: [Gain], values: Values) {
  require are_just(found, gains, values)
  claim found.is_empty() == agree(gains, values)
}

// Returns the dump's deviating gains in its own order, and then the gains that it lacks.
pub fn find(gains: [Gain], values: Values) -> List<Deviation> {
  claim are_just(result, gains, values)

  differing(gains, values) + missing(gains, values)
}

fn differing(gains: [Gain], values: Values) -> List<Deviation> {
  claim every found in result { is_real(found, gains, values) }
  claim has_each_differing(result, gains, values)

  var deviations = List<Deviation>()
  for gain in gains {
    expected = values.get(gain.name)
    if expected is some(value) and fixed.compare(gain.value, value) is :equal { continue }
    deviations.push(Deviation { name: gain.name, dumped: gain.value, expected })
  }

  deviations
}

fn missing(gains: [Gain], values: Values) -> List<Deviation> {
  claim every found in result { is_real(found, gains, values) }
  claim has_each_missing(result, gains, values)

  dumped_names = dump.names(gains)
  var deviations = List<Deviation>()
  for name, expected in values {
    if not dumped_names.has(name) { deviations.push(Deviation { name, dumped: none, expected }) }
  }

  deviations
}
