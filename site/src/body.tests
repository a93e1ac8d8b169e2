import ./figure
import ./shapes { scribble }

test "her head is on the inner side of her blade, and her blade is on the tracing" (seed: u16) {
  track = (figure.compose(scribble(seed), :worn) else return).track
  for step in 0..=40 {
    distance = track.length * F64(step) / 40.0
    (stride, along) = track.locate(distance)
    pose = motion.pose_at(track, distance)
    (leaning, upright) = (body_in(pose), body_in(Pose { ..pose, lean: Vector {} }))
    (blade, inward) = (stride.leg.arc.point_at(along), stride.leg.arc.inward_at(along))
    expect leaning.skating.heel.height == 0.0 and leaning.skating.heel.place.distance(blade) < 0.15
    expect (leaning.head.place - upright.head.place).dot(inward) > 0.0
    expect (leaning.head.place - blade).dot(inward) > 0.0
  }
}
