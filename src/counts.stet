// How many requests were included, and how many were excluded for each reason.
import ./labels { Label }

pub data Counts {
  included: Size = 0,
  recent_switch: Size = 0,
  neighbor: Size = 0,
  unscheduled: Size = 0,
}

pub fn Counts.requests(self) -> Int { @included + @recent_switch + @neighbor + @unscheduled }

// The count that a request with this label is in.
spec fn Counts.under(self, label: Label) -> Size {
  match label {
    :included(_) => @included
    :tainted(_, :recent_switch) => @recent_switch
    :tainted(_, :neighbor) => @neighbor
    :unscheduled => @unscheduled
  }
}

pub fn Counts.plus(self, label: Label) -> Counts {
  claim result.requests() == @requests() + 1
  claim result.under(label) == @under(label) + 1

  match label {
    :included(_) => Counts { ..self, included: @included + 1 }
    :tainted(_, :recent_switch) => Counts { ..self, recent_switch: @recent_switch + 1 }
    :tainted(_, :neighbor) => Counts { ..self, neighbor: @neighbor + 1 }
    :unscheduled => Counts { ..self, unscheduled: @unscheduled + 1 }
  }
}
