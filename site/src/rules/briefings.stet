// What the player is told before each photograph.
import ./classes { Class }

pub table predicament(class: Class) -> Str {
  :infants      => "Archie has gone fishing, so Alfie will have to be both of them."
  :form_one     => "Anika is at the circus. Asha has promised that nobody will know."
  :form_two     => "Femi is stuck up a tree. Tobi says there's no need to tell anyone."
  :form_three   => "Triplets! Dora and Daisy are at the seaside, and that leaves Dot."
  :form_four    => "Wei and Win have missed the train. Wen hasn't."
  :form_five    => "Iris and Ida are at the pictures, and Ivy lost the toss."
  :whole_school => "The Pocketts turn out to have been triplets all along. Two have gone fishing."
}

pub table advice(class: Class) -> Str {
  :infants      => "The camera takes one thin strip at a time. Once its light has passed you, run behind the benches and pop up in Archie's place before it gets there."
  :form_one     => "This teacher is awake. An amber glance is about to turn red, so pop up in any gap until it's over."
  :form_two     => "Teachers can't see through other children. Beyond a prefect in a straw hat, you can run as you please."
  :form_three   => "There are three places to fill. Keep still in each one until the light has gone right past."
  :form_four    => "This camera skips to the far end with its cap on, and then doubles back. The blank print shows its route."
  :form_five    => "These two never look away, but both prefects have loose shoelaces. Run while they're standing."
  :whole_school => "Three teachers are on duty, and the camera doubles back for the middle. Good luck."
}
