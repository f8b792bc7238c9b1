// Every city that this browser has visited.
import json { Json }
import ./chronicle { Chronicle }

pub data Library { cities: List<Chronicle> = [] }
pub Library is Json

pub fn Library.city(self, seed: u32) -> Chronicle {
  @cities.first_where(city => city.seed == seed) else Chronicle(seed)
}

// Returns false if a longer history of that city is on file, as when this tab has been asleep.
pub fn Library.file(edit self, chronicle: Chronicle) -> Bool {
  claim if result { @cities.has(chronicle) } else { identical(self, old self) }

  // Saving one city never loses another, or shortens its own history.
  claim every city in old @cities {
    @cities.has(city) or (city.seed == chronicle.seed and city.issues.size <= chronicle.issues.size)
  }

  if @cities.any(city => city.seed == chronicle.seed and city.tonight() > chronicle.tonight()) {
    return false
  }

  @cities.retain(city => city.seed != chronicle.seed)
  @cities.push(chronicle)
  true
}
