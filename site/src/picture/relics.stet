// Draws one of the relics that the marvels have left standing. planes.stet puts them in order.
import browser
import ../art/sprite { Finish }
import ../rules/easing { blend, ramp }
import ../rules/timetable { marvel_begins }
import ../rules/traces { Touch, Trace }
import ../rules/wear { age, amount_made, arrival, is_last_night }
import ./marks { Marking, draw_marked }
import ./motion { frame_height, frame_width }
import ./paint { Pen, aside, black, glow, segment, stroke, white }
import ./poses { casting_off }
import ./scene { Scene }
import ./staging { staging }

// The newest relic is floodlit and tinted by hand, and the older ones fade back into the newsprint.
fn staleness(scene: Scene, trace: Trace) -> F64 { ramp(age(scene.now, trace), 0.8, 2.2) }

pub fn draw_floodlights(pen: Pen, scene: Scene) {
  for trace in scene.traces {
    pose = poses.pose(scene, trace)
    middle_y = pose.y - staging(trace.word).relic.foot * pose.size
    light = 0.55 * arrival(scene.now, trace) * (1.0 - staleness(scene, trace))
    glow(pen, pose.x, middle_y, 220.0 * pose.size, white, light)
  }
}

pub fn draw_behind_scaffold(pen: Pen, scene: Scene, trace: Trace) {
  aside(pen, () => draw_relic(pen, scene, trace))
  draw_scaffold(pen, scene, trace)
}

pub fn draw_before_scaffold(pen: Pen, scene: Scene, trace: Trace) {
  aside(pen, () => draw_scaffold(pen, scene, trace))
  draw_relic(pen, scene, trace)
}

// Draws just what tonight has put on a relic's head or under its foot.
pub fn draw_new_trimmings(pen: Pen, scene: Scene, trace: Trace) {
  size = take_place(pen, scene, trace)
  relic = staging(trace.word).relic
  marks.draw_prominent_trimmings(pen, relic, size, markings(scene, trace), scene.seconds)
}

pub fn topper_width(scene: Scene, trace: Trace) -> F64 {
  marks.prominent_topper_width(poses.pose(scene, trace).size, markings(scene, trace))
}

fn draw_relic(pen: Pen, scene: Scene, trace: Trace) {
  size = take_place(pen, scene, trace)
  finish = Finish { grayness: 0.4 + 0.4 * staleness(scene, trace) }
  draw_marked(pen, staging(trace.word).relic, size, markings(scene, trace), finish, scene.seconds)
}

// Moves the pen to the middle of a relic's foot, and gives the relic's size.
fn take_place(pen: Pen, scene: Scene, trace: Trace) -> F64 {
  if staging(trace.word).perch == :harbor {
    hide_below(pen, blend(poses.at_rest(scene, trace).y, frame_height, casting_off(scene, trace)))
  }

  pose = poses.pose(scene, trace)
  pen.translate(pose.x, pose.y)
  pose.size
}

fn markings(scene: Scene, trace: Trace) -> List<Marking> {
  trace.touches.map(touch => marking(scene, trace, touch))
}

fn marking(scene: Scene, trace: Trace, touch: Touch) -> Marking {
  made = Marking { mark: touch.mark, amount: amount_made(scene.now, touch) }
  prominence = scene.prominence(trace)
  if touch.night == scene.now.night {
    Marking { ..made, prominence }
  } else {
    made.letting_up(prominence)
  }
}

fn hide_below(pen: Pen, waterline: F64) {
  pen.begin_path()
  pen.rect(0, 0, frame_width, waterline)
  pen.clip()
}

// The Public Works come on a relic's last night.
fn draw_scaffold(pen: Pen, scene: Scene, trace: Trace) {
  raised = scene.now.progress(0, marvel_begins) * (1.0 - casting_off(scene, trace))
  if not is_last_night(scene.now, trace) or raised == 0.0 { return }
  pose = poses.at_rest(scene, trace)
  pen.transform(pose.size, 0, 0, pose.size * raised, pose.x, pose.y)
  pen.begin_path()
  for x in [-100.0, -60.0, 60.0, 100.0] { segment(pen, x, 0.0, x, -170.0) }
  for y in [0.0, -50.0, -100.0] {
    segment(pen, -108.0, y - 50.0, 108.0, y - 50.0)
    segment(pen, -100.0, y, -60.0, y - 50.0)
    segment(pen, 100.0, y, 60.0, y - 50.0)
  }

  stroke(pen, black.css(), 7.0)
  stroke(pen, white.css(), 3.0)
}
