// Every city that this browser has visited.
import json { Json }
import ./chronicle { Chronicle }

pub type Library { cities: List<Chronicle> = [] }
  // Nothing that's done to it loses a city, or a night of one.
  claim every method {
    every city in old @cities {
      any later in @cities {
        later.seed == city.seed and later.issues.size >= city.issues.size
      }
    }
  }

pub Library is Json

pub fn Library.new() -> Library { Library {} }

// A saved library whose cities have yet to be checked.
data Unchecked is Json { cities: List<json.RawJson> }

// Reads a saved library, leaving out any city whose history is damaged. Returns none if the text
// isn't even a list of cities.
pub fn from_saved(text: Str) -> Library? {
  claim if json.try_decode<Library>(text) is some(whole) { result == whole }

  json.try_decode<Library>(text) else salvage((try json.try_decode<Unchecked>(text)).cities)
}

fn salvage(entries: [json.RawJson]) -> Library {
  // Whether a city is kept doesn't depend on any other.
  claim every entry in entries {
    if json.try_decode<Chronicle>(entry.text()) is some(city) { result.cities.has(city) }
  }

  Library { cities: entries.filter_map(entry => json.try_decode<Chronicle>(entry.text())) }
}

pub proof fn reads_back(library: Library) { claim from_saved(json.encode(library)) == library }

// Finds a city's history, or begins one. A damaged seed can put a second history under its name.
pub fn Library.city(self, seed: u32) -> Chronicle {
  claim result.seed == seed
  claim @cities.has(result) or result.issues.size == 1
  claim every city in @cities {
    if city.seed == seed {
      @cities.has(result) and city.issues.size <= result.issues.size
    }
  }

  @cities.filter(city => city.seed == seed).max_by(city => city.issues.size) else Chronicle(seed)
}

// Puts a city's history in the library. Returns false if another tab got to this night first, as
// when this one has been asleep.
pub fn Library.shelve(edit self, chronicle: Chronicle) -> Bool {
  claim if result { @cities.has(chronicle) } else { identical(self, old self) }

  // Saving one city never loses another, and its own issues give way only to a longer history.
  claim every city in old @cities {
    @cities.has(city)
      or (city.seed == chronicle.seed
        and (city.issues == chronicle.issues or city.issues.size < chronicle.issues.size))
  }

  // A history that carries on from what's shelved is always accepted, and is then the only one.
  claim result or any city in old @cities {
    city.seed == chronicle.seed and not chronicle.issues.starts_with(city.issues)
  }

  claim if result {
    every city in @cities { city.seed != chronicle.seed or city == chronicle }
  }

  if @cities.any(city => city.seed == chronicle.seed and not may_replace(chronicle, city)) {
    return false
  }

  @cities.retain(city => city.seed != chronicle.seed)
  @cities.push(chronicle)
  true
}

// Two tabs can each print a word for the same night, and then the first to be shelved stands.
fn may_replace(chronicle: Chronicle, shelved: Chronicle) -> Bool {
  chronicle.tonight() > shelved.tonight() or chronicle.issues == shelved.issues
}
