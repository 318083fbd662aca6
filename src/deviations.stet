// How a dump's gains depart from its drive's reference values.
import ./dump { Gain, Name }
import ./fixed { Fixed }
import ./reference { Values }
import ./rules { Rule, meets, meets_in_some_format }

// None stands for a side that doesn't have the gain.
pub data Deviation { name: Name, dumped: Fixed?, expected: Rule? }

spec fn meets_reference(name: Name, value: Fixed, values: Values) -> Bool {
  values.get(name) is some(expected) and meets(value, expected)
}

// Whether the dump and the reference really have what `found` says, and really disagree.
spec fn is_real(found: Deviation, gains: [Gain], values: Values) -> Bool {
  found.expected == values.get(found.name) and match found.dumped {
    some(value) =>
      gains.has(Gain { name: found.name, value }) and not meets_reference(found.name, value, values)
    none => values.has(found.name) and not gains.any(gain => gain.name == found.name)
  }
}

spec fn has_each_differing(found: [Deviation], gains: [Gain], values: Values) -> Bool {
  every gain in gains {
    meets_reference(gain.name, gain.value, values) or found.has(Deviation {
      name: gain.name,
      dumped: gain.value,
      expected: values.get(gain.name),
    })
  }
}

spec fn has_each_missing(found: [Deviation], gains: [Gain], values: Values) -> Bool {
  every name, expected in values {
    gains.any(gain => gain.name == name) or found.has(Deviation { name, dumped: none, expected })
  }
}

// `found` has just the gains that the reference doesn't allow, or that one side lacks.
pub spec fn are_just(found: [Deviation], gains: [Gain], values: Values) -> Bool {
  (every deviation in found { is_real(deviation, gains, values) })
    and has_each_differing(found, gains, values)
    and has_each_missing(found, gains, values)
}

// The dump and the reference have the same gains, and it allows each value.
pub spec fn agree(gains: [Gain], values: Values) -> Bool {
  (every gain in gains { meets_reference(gain.name, gain.value, values) })
    and every name, _ in values { gains.any(gain => gain.name == name) }
}

// The same, except that for `nearest`, a value may have to be put in another format first.
pub spec fn agree_in_some_formats(gains: [Gain], values: Values) -> Bool {
  (every gain in gains {
    values.get(gain.name) is some(expected) and meets_in_some_format(gain.value, expected)
  }) and every name, _ in values { gains.any(gain => gain.name == name) }
}

pub proof fn none_if_they_agree(found: [Deviation], gains: [Gain], values: Values) {
  require are_just(found, gains, values)
  claim found.is_empty() == agree(gains, values)
}

// Returns the dump's deviating gains in its own order, and then the gains that it lacks.
pub fn find(gains: [Gain], values: Values) -> List<Deviation> {
  claim are_just(result, gains, values)

  differing(gains, values) + missing(gains, values)
}

fn differing(gains: [Gain], values: Values) -> List<Deviation> {
  claim every found in result { is_real(found, gains, values) }
  claim has_each_differing(result, gains, values)

  var deviations = List<Deviation>()
  for gain in gains {
    expected = values.get(gain.name)
    if expected is some(rule) and rule.allows(gain.value) { continue }
    deviations.push(Deviation { name: gain.name, dumped: gain.value, expected })
  }

  deviations
}

fn missing(gains: [Gain], values: Values) -> List<Deviation> {
  claim every found in result { is_real(found, gains, values) }
  claim has_each_missing(result, gains, values)

  dumped_names = dump.names(gains)
  var deviations = List<Deviation>()
  for name, expected in values {
    if not dumped_names.has(name) { deviations.push(Deviation { name, dumped: none, expected }) }
  }

  deviations
}
