// Every city that this browser has visited.
import json { Json }
import ./chronicle { Chronicle }

pub data Library { cities: List<Chronicle> = [] }
pub Library is Json

pub fn Library.city(self, seed: u32) -> Chronicle {
  @cities.first_where(city => city.seed == seed) else Chronicle(seed)
}

pub fn Library.file(edit self, chronicle: Chronicle) {
  claim @cities.has(chronicle)

  // Saving one city never loses another.
  claim every city in old @cities { city.seed == chronicle.seed or @cities.has(city) }

  @cities.retain(city => city.seed != chronicle.seed)
  @cities.push(chronicle)
}
