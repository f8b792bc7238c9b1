import ../rules/words { Word }

expect Word.all.all(word => not numeral(word.text.size).is_empty())
