// A passage of the story, about a word or an encounter.

pub type FloodNews = risen | fallen | in_the_streets

// A report of the flood is printed only if the photograph bears out its `news`. If not, the paper
// prints `otherwise` in its place.
pub data Proviso { news: FloodNews, otherwise: Text }

pub data Report { text: Text, proviso: Proviso? }

// In an encounter's report, the paper replaces this with "the steamer", "two steamers" and so on.
pub const steamers = "<steamers>"

pub fn only_if(news: FloodNews, otherwise: Str) -> Proviso { Proviso { news, otherwise } }
