type Step = jump(u8) | move(u8) | back | forward | go_to(u8)

test "a trail agrees with a list and a position in it" (steps: List<Step>) {
  var trail = Trail.new(u8(0)), stops: List<u8> = [0], at = 0
  for step in steps {
    match step {
      :jump(place) => {
        trail.jump(place)
        stops = stops[..at + 1] + [place]
        at += 1
      }
      :move(place) => (trail.here, stops[at]) = (place, place)
      :back => {
        expect trail.go_back() == (at > 0)
        at = max(at - 1, 0)
      }
      :forward => {
        expect trail.go_forward() == (at < stops.size - 1)
        at = min(at + 1, stops.size - 1)
      }
      :go_to(stop) => {
        at = stop % stops.size
        trail.go_to(at)
      }
    }

    expect trail.here == stops[at]
    expect List.filled_by(trail.size(), stop => trail.stop(stop)) == stops
  }
}
