// Works out which of a folder's files need a new version, and what to call it. The versions of `a`
// are `a`, `a~2`, `a~3` and so on. An archive doesn't mark them, so they're known by their names.
import system
import ./stored_name { fits_a_disk, is_folder }

// A version's number. It comes from a name, so it may have more digits than an Int.
type Number { digit_count: Size, digits: List<u8> }

Number is Ordered

fn Number.of(digits: [u8]) -> Number { Number { digit_count: digits.size, digits } }

fn Number.next(self) -> Number {
  var digits = copy @digits
  for at in reverse 0..digits.size {
    if digits[at] != '9' {
      digits[at] += 1
      return Number.of(digits)
    }

    digits[at] = '0'
  }

  Number.of(concat(["1", digits]))
}

// Returns the plain name and the number, if this is the name of a second version or a later one.
fn as_version(name: [u8]) -> ([u8], Number)? {
  (plain, some(digits)) = name.cut_last('~') else return none
  if digits.is_empty() or digits[0] == '0' or digits == "1" { return none }
  if digits.all(digit => digit.is_digit()) { (plain, Number.of(digits)) } else { none }
}

// One of the folder's files and one of the archive's, by their positions among the names.
pub data Pair { given: Size, stored: Size }

// What the archive has of one of the folder's names.
data History {
  plain: Size? = none,  // the file of that very name
  latest: List<Size> = [],  // the versions that may count as its latest, from the highest down
  highest: Number = Number.of("1"),  // of its versions' numbers, on either side
}

pub type Histories {
  all: List<History>,
  namesakes: List<Size?>,  // for each of the archive's files, the folder's of the same name
}

// The archive `had` some names, and the folder has the `given` ones.
pub fn Histories.of(had: [[u8]], given: [List<u8>]) -> Histories {
  var files = Map<[u8], Size>(), all = List.filled(given.size, History {})
  for file, name in given {
    if not is_folder(name) { files[name] = file }
  }

  for name in had.list() + files.keys() {
    (plain, number) = as_version(name) else continue
    edit history = all[files.get(plain) else continue]
    if number > history.highest { history.highest = number }
  }

  namesakes = had.map(name => files.get(name).map(file => Size(file)))
  for index, name in had {
    if namesakes[index] is some(file) {
      all[file].plain = index
      all[file].latest.push(index)
    }

    (plain, _) = as_version(name) else continue
    all[files.get(plain) else continue].latest.push(index)
  }

  for edit history in all {
    // Of one file's versions, a longer name has a higher number.
    history.latest.sort_by(index => (had[index].size, had[index]))
    history.latest.reverse()
    if history.latest.find_where(index => namesakes[index] is none) is some(last) {
      history.latest.truncate(last + 1)
    }
  }

  Histories { all, namesakes }
}

// Returns the files that have to be compared before there can be a plan.
pub fn Histories.pairs(self) -> List<Pair> {
  var pairs = List<Pair>()
  for given, history in @all {
    for stored in history.latest { pairs.push(Pair { given, stored }) }
    if history.plain is some(stored) and not history.latest.has(stored) {
      pairs.push(Pair { given, stored })
    }
  }

  pairs
}

// Returns a file's latest version, if it differs from that. `same` has the pairs that don't differ.
fn Histories.changed_from(self, given: Size, same: Set<Pair>) -> Size? {
  for stored in @all[given].latest {
    if same.has(Pair { given, stored }) { return none }

    // A file that the folder has too, as it is, only looks like a version. If it counted as the
    // latest, then adding it would give the next add something to do.
    namesake = @namesakes[stored] else return stored
    if not same.has(Pair { given: namesake, stored }) { return stored }
  }

  none
}

// The folder's file `source` is to be stored as `name`. It differs from the archive's `previous`.
pub data Version { source: List<u8>, name: List<u8>, previous: Size }

// A version of this file would have a name that no disk takes.
pub data TooLong { source: List<u8> }

pub TooLong is Shown {
  fn text(self) -> LogLine {
    "{system.unquoted_line(system.decode_file_name(@source))} is too long a name for a new version"
  }
}

pub data Plan {
  names: List<List<u8>> = [],    // to add, with those of the new versions
  versions: List<Version> = [],  // in byte order of their sources
  repeated_count: Size = 0,      // of the files that are left out, as they're there already
}

// `same` has those of `pairs` whose bytes are the same.
pub fn Histories.plan(self, given: [List<u8>], same: Set<Pair>) -> Plan {
  var plan = Plan {}
  for file, source in given {
    history = @all[file]
    if history.plain is none { plan.names.push(source) }
    if @changed_from(file, same) is some(previous) {
      name = concat([source, "~", history.highest.next().digits])
      plan.names.push(name)
      plan.versions.push(Version { source, name, previous })
    } else if history.plain is not none {
      plan.repeated_count += 1
    }
  }

  plan.versions.sort_by(version => version.source[..])
  if plan.versions.first_where(version => not fits_a_disk(version.name)) is some(version) {
    fail TooLong { source: version.source }
  }

  plan
}
