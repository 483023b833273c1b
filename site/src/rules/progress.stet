// What's remembered from one visit to the next, apart from the prints themselves.
import json { Json }
import ./classes { Class }
import ./print { Print }

pub data Progress { best_stars: Map<Text, Int> = Map(), prints_taken: Int = 0 }
pub Progress is Json

pub fn Progress.best(self, class: Class) -> Int { @best_stars.get(class.name) else 0 }

// Returns the number of the new print.
pub fn Progress.record(edit self, class: Class, stars: Int) -> Int {
  claim result == old @prints_taken + 1 and @prints_taken == result
  claim @best(class) == max((old self).best(class), stars)
  claim every other: Class { other == class or @best(other) == (old self).best(other) }

  @best_stars[class.name] = max(@best(class), stars)
  @prints_taken += 1
  @prints_taken
}

pub fn Progress.counts(self, print: Print) -> Bool {
  print.outcome.stars() <= @best(print.class) and print.number <= @prints_taken
}

// Takes in a print that was made before, and changes nothing if it's already counted.
pub fn Progress.recover(edit self, print: Print) {
  claim @prints_taken == max(old @prints_taken, print.number)
  claim @best(print.class) == max((old self).best(print.class), print.outcome.stars())
  claim every other: Class {
    other == print.class or @best(other) == (old self).best(other)
  }

  @best_stars[print.class.name] = max(@best(print.class), print.outcome.stars())
  @prints_taken = max(@prints_taken, print.number)
}

// The class to open the page on.
pub fn Progress.class_to_try(self) -> Class {
  Class.all.first_where(class => @best(class) == 0)
    else Class.all.first_where(class => @best(class) < 3)
    else :whole_school
}
