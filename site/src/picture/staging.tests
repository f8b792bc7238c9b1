// These have a relic on each kind of perch. All but the moon leave the rest of the city alone.
pub const sitters: List<Word> = [:moon, :door, :train, :lion, :whale]

expect sitters.map(word => staging(word).perch) == Perch.all
