// Draws what the marvels have left standing.
import browser
import ../art/sprite { Finish }
import ../rules/easing { blend, ramp }
import ../rules/timetable { marvel_begins }
import ../rules/traces { Touch, Trace }
import ../rules/wear { age, amount_made, arrival, departure, is_last_night }
import ./marks { Marking, draw_marked }
import ./motion { dissolve, frame_height, frame_width }
import ./paint { Pen, aside, black, faintly, glow, segment, stroke, white }
import ./poses
import ./promenade { unveiling }
import ./scene { Scene }
import ./staging { Perch, staging }

// The newest relic is floodlit and tinted by hand, and the older ones fade back into the newsprint.
fn staleness(scene: Scene, trace: Trace) -> F64 { ramp(age(scene.now, trace), 0.8, 2.2) }

pub fn draw_floodlights(pen: Pen, scene: Scene) {
  for trace in scene.traces {
    pose = poses.pose(scene, trace)
    middle_y = pose.y - staging(trace.word).relic.foot * pose.size
    light = 0.55 * arrival(scene.now, trace) * (1.0 - staleness(scene, trace))
    glow(pen, pose.x, middle_y, 220.0 * pose.size, white, light)
  }
}

pub fn draw_relics(pen: Pen, scene: Scene, perch: Perch) {
  for trace in scene.traces {
    faintly(pen, presence(scene, trace, perch) * dissolve(1.0 - scene.prominence(trace)), () => {
      aside(pen, () => draw_relic(pen, scene, trace))
      draw_scaffold(pen, scene, trace)
    })
  }
}

// Draws the prominent ones, in front of their scaffolds and of the others on these
// perches. The oldest are the smallest, so they go in the front row.
pub fn draw_prominent(pen: Pen, scene: Scene, perches: [Perch]) {
  for trace in reverse scene.traces {
    for perch in perches {
      faintly(pen, front_presence(scene, trace, perch) * dissolve(scene.prominence(trace)), () => {
        aside(pen, () => draw_scaffold(pen, scene, trace))
        draw_relic(pen, scene, trace)
      })
    }
  }
}

// Draws tonight's umbrellas, nests and the like once more, so that no tower or neighbor hides one.
// The widest go first, as two can fall in the same place. A hat takes its chances in the crowd.
pub fn draw_new_trimmings(pen: Pen, scene: Scene, perches: [Perch]) {
  wearers = scene.traces
    .filter(trace => scene.prominence(trace) > 0.0 and trace.touches.last()?.mark != :hatted)
    .sorted_by(trace => -marks.topper_width(poses.pose(scene, trace).size, markings(scene, trace)))
  for trace in wearers {
    for perch in perches {
      faintly(pen, front_presence(scene, trace, perch) * scene.prominence(trace), () => {
        size = take_place(pen, scene, trace)
        marks.draw_prominent_trimmings(
          pen,
          staging(trace.word).relic,
          size,
          markings(scene, trace),
          scene.seconds,
        )
      })
    }
  }
}

// How much of a relic is drawn on a perch's plane. One that's leaving comes to the front, on its
// way over the water, and then gives way to its statue.
fn presence(scene: Scene, trace: Trace, plane: Perch) -> F64 {
  if arrival(scene.now, trace) == 0.0 { return 0.0 }
  at_home = if plane == staging(trace.word).perch { 1.0 - casting_off(scene, trace) } else { 0.0 }
  dissolve(if plane == :harbor { at_home + casting_off(scene, trace) } else { at_home })
    * dissolve(1.0 - unveiling(scene, trace))
}

// The same, for one that's prominent. A newer relic in the harbor is tall enough to hide
// one on the roof next door, so that's drawn on the harbor's plane as well as its own, where it's
// reflected.
fn front_presence(scene: Scene, trace: Trace, plane: Perch) -> F64 {
  is_overshadowed = plane == :harbor
    and staging(trace.word).perch == :roof
    and scene.traces.any(other => {
      staging(other.word).perch == :harbor
        and other.night > trace.night
        and poses.are_next_door(trace, other)
    })

  max(
    presence(scene, trace, plane),
    if is_overshadowed { presence(scene, trace, :roof) } else { 0.0 },
  )
}

// Runs from 0 to 1 over the first moments of a relic's departure.
fn casting_off(scene: Scene, trace: Trace) -> F64 { ramp(departure(scene.now, trace), 0.0, 0.2) }

fn draw_relic(pen: Pen, scene: Scene, trace: Trace) {
  size = take_place(pen, scene, trace)
  finish = Finish { grayness: 0.4 + 0.4 * staleness(scene, trace) }
  draw_marked(pen, staging(trace.word).relic, size, markings(scene, trace), finish, scene.seconds)
}

// Moves the pen to the middle of a relic's foot, and gives the relic's size.
fn take_place(pen: Pen, scene: Scene, trace: Trace) -> F64 {
  if staging(trace.word).perch == :harbor {
    hide_below(pen, blend(poses.at_rest(scene, trace).y, frame_height, casting_off(scene, trace)))
  }

  pose = poses.pose(scene, trace)
  pen.translate(pose.x, pose.y)
  pose.size
}

fn markings(scene: Scene, trace: Trace) -> List<Marking> {
  trace.touches.map(touch => marking(scene, trace, touch))
}

fn marking(scene: Scene, trace: Trace, touch: Touch) -> Marking {
  made = Marking { mark: touch.mark, amount: amount_made(scene.now, touch) }
  prominence = scene.prominence(trace)
  if touch.night == scene.now.night {
    Marking { ..made, prominence }
  } else {
    made.letting_up(prominence)
  }
}

fn hide_below(pen: Pen, waterline: F64) {
  pen.begin_path()
  pen.rect(0, 0, frame_width, waterline)
  pen.clip()
}

// The Public Works come on a relic's last night.
fn draw_scaffold(pen: Pen, scene: Scene, trace: Trace) {
  raised = scene.now.progress(0, marvel_begins) * (1.0 - casting_off(scene, trace))
  if not is_last_night(scene.now, trace) or raised == 0.0 { return }
  pose = poses.at_rest(scene, trace)
  pen.transform(pose.size, 0, 0, pose.size * raised, pose.x, pose.y)
  pen.begin_path()
  for x in [-100.0, -60.0, 60.0, 100.0] { segment(pen, x, 0.0, x, -170.0) }
  for y in [0.0, -50.0, -100.0] {
    segment(pen, -108.0, y - 50.0, 108.0, y - 50.0)
    segment(pen, -100.0, y, -60.0, y - 50.0)
    segment(pen, 100.0, y, 60.0, y - 50.0)
  }

  stroke(pen, black.css(), 7.0)
  stroke(pen, white.css(), 3.0)
}
