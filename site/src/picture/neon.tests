import ../rules/signs { Sign }

expect Sign.all.all(sign => tubes(sign).all(tube => not bends(tube.letter).is_empty()))
