// A way to get a full register unseen in each class, for "Show me how".
import ./classes { Class }
import ./recording { Hold }
import ./units { Side, ticks_in }

// Each time is near the middle of those that work, so that a copy needn't be exact.
pub fn example(class: Class) -> List<Hold> {
  match class {
    :infants => [hold(:right, 3.7s, 6.6s)]
    :form_one => [hold(:right, 4s, 7.2s), hold(:right, 9.6s, 11.1s)]
    :form_two => [hold(:right, 3s, 4.1s), hold(:right, 4.8s, 7.1s), hold(:right, 9.4s, 11.8s)]
    :form_three => [
      hold(:right, 4.8s, 7.8s),
      hold(:right, 10.7s, 11.9s),
      hold(:right, 13.5s, 15.9s),
    ]
    :form_four => [hold(:right, 4.9s, 10.2s), hold(:left, 13.9s, 16.6s)]
    :form_five => [
      hold(:right, 4s, 5.9s),
      hold(:right, 7.5s, 8.5s),
      hold(:right, 11.6s, 13.6s),
      hold(:right, 15.3s, 16.3s),
    ]
    :whole_school => [
      hold(:right, 4.8s, 6.8s),
      hold(:right, 7.5s, 11.2s),
      hold(:left, 15.2s, 17.2s),
      hold(:left, 18.4s, 19.5s),
    ]
  }
}

pub fn hold(side: Side, from: Duration, to: Duration) -> Hold {
  Hold { side, from: ticks_in(from), to: ticks_in(to) }
}
