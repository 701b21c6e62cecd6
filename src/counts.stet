// How many requests were included, and how many were excluded for each reason.
import ./labels { Label }

pub data Counts {
  included: Size = 0,
  recent_switch: Size = 0,
  neighbor: Size = 0,
  unscheduled: Size = 0,
}

pub fn Counts.requests(self) -> Int { @included + @recent_switch + @neighbor + @unscheduled }

// The label's count has gone up by one, and the others are the same.
pub spec fn Counts.is_one_more_than(self, earlier: Counts, label: Label) -> Bool {
  @included == earlier.included + one_if(label is :included(_))
    and @recent_switch == earlier.recent_switch + one_if(label is :tainted(_, :recent_switch))
    and @neighbor == earlier.neighbor + one_if(label is :tainted(_, :neighbor))
    and @unscheduled == earlier.unscheduled + one_if(label is :unscheduled)
}

pub spec fn one_if(condition: Bool) -> Int {
  if condition { 1 } else { 0 }
}

pub fn Counts.plus(self, label: Label) -> Counts {
  claim result.is_one_more_than(self, label)

  match label {
    :included(_) => Counts { ..self, included: @included + 1 }
    :tainted(_, :recent_switch) => Counts { ..self, recent_switch: @recent_switch + 1 }
    :tainted(_, :neighbor) => Counts { ..self, neighbor: @neighbor + 1 }
    :unscheduled => Counts { ..self, unscheduled: @unscheduled + 1 }
  }
}
