import ../rules/chronicle { left_alone }
import ../rules/signs { Sign }
import ../rules/timetable { night_length }
import ../rules/words { Mark }
import ./scene { scene_after }

test "no two statues share a plinth" {
  for sign in Sign.all {
    spots = List.filled_by(sign.words().size, index => plinth_x(index).to_int_clamped())
    expect Set.of(spots).size == spots.size
  }
}

// How much of each mark can be seen on one plinth.
fn marks_seen(scene: Scene, plinth: Int) -> List<F64> {
  here = figures(scene).filter(figure => figure.plinth == plinth)
  Mark.all.map(mark => {
    amounts = here.flat_map(figure => {
      figure.markings.filter(it => it.mark == mark).map(it => it.amount * figure.opacity)
    })

    amounts.max() else 0.0
  })
}

test "a statue's marks come and go by degrees, and end as the next night finds them" {
  set_time_limit(120s)

  // The cloud loses its halo in No. 9, and the moon takes over a second relic's marks after No. 48.
  (number, plinth) = each((9, 0), (48, 1))
  words = left_alone(1, number + 1)
  var frames = List
    .filled_by(night_length / 16, frame => scene_after(words[..number], ms: 16 * frame))
    .map(scene => marks_seen(scene, plinth))
  frames.push(marks_seen(scene_after(words, ms: 0), plinth))
  expect frames.first() != frames.last()
  for frame in 1..frames.size {
    expect Mark.all.all(
      mark => (frames[frame][Int(mark)] - frames[frame - 1][Int(mark)]).abs() < 0.2
    )
  }
}
