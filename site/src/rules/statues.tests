pub fn statue_of(word: Word, marks: [Mark]) -> Statue {
  touches = marks.map(mark => Touch { night: 0, word: :hand, mark })
  Statue { word, marks: touches, waiting_since: 0, calls_from: Word.all.map(_ => 0) }
}
