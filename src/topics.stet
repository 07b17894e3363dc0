// What an answer can be informative about, and which causes it has to tell apart for that.

import ./guide { Guide }
import ./outlook { are_groups }

pub type Topic = advice | causes

// A number for each topic, such as a question's bits or its rate.
pub type ByTopic { advice: F64, causes: F64 }

pub fn ByTopic.new(measure: fn(Topic) -> F64) -> ByTopic {
  ByTopic { advice: measure(:advice), causes: measure(:causes) }
}

pub fn ByTopic.about(self, topic: Topic) -> F64 {
  match topic {
    :advice => @advice
    :causes => @causes
  }
}

// Each topic puts a guide's causes in groups, and only what tells the groups apart is information.
pub type Groups { by_advice: List<Size>, by_cause: List<Size> }

pub spec fn Groups.are_for(self, guide: Guide) -> Bool {
  every topic: Topic {
    are_groups(@about(topic)) and @about(topic).size == guide.causes.size
  }
}

pub fn Groups.new(guide: Guide) -> Groups {
  claim result.are_for(guide)

  by_cause = List.filled_by(guide.causes.size, at => Size(at))
  Groups { by_advice: advice_groups(guide), by_cause }
}

// For each cause, the number of its group.
pub fn Groups.about(self, topic: Topic) -> [Size] {
  match topic {
    :advice => @by_advice
    :causes => @by_cause
  }
}

// For each cause, a number that it shares with just the causes that have its advice.
fn advice_groups(guide: Guide) -> List<Size> {
  claim result.size == guide.causes.size and are_groups(result)

  var numbers = Map<Text, Size>()
  var groups = List<Size>()
  for at, cause in guide.causes {
    invariant numbers.size <= at and groups.size == at and are_groups(groups)
    invariant every _, number in numbers { number < at }

    groups.push(numbers.get_or_insert(cause.advice, numbers.size))
  }

  groups
}
