import random
import ./helpers { random_move }

test "through any moves, nights and other tries, the session replays to the stint" {
  set_time_limit(120s)
  (first, seed) = (each(Session.new_week(), Session { day: :friday, seed: 427 }), each(0..3))
  var played = Playthrough(first), rng = random.new(seed), tries_left = 2
  while not played.stint.is_over() or tries_left > 0 {
    if not played.stint.today.is_closed() {
      before = copy played.session
      expect not played.go_on() and not played.try_day_again()
      expect played.play(random_move(played.stint.today, edit rng)) == (played.session != before)
      continue
    }

    expect played.session.replay() == played.stint
    if tries_left > 0 and rng.chance(0.5) {
      earlier = copy played.stint.earlier
      expect played.try_day_again() and played.stint.today.time == 1
      expect played.stint.earlier == earlier
      tries_left -= 1
    } else {
      _ = played.go_on()
    }

    expect played.session.replay() == played.stint
  }
}
