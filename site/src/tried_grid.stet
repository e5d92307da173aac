// The six kinds of time, and how often each has been tried.
import icons { Icon }
import ../../share/slots { Part, Slot }

pub view TriedGrid(missed: List<Slot>, next: Slot?) {
  <div class="tried" role="table" aria-label="Times that have been tried">
    <div role="row">
      <span role="columnheader"><span class="sr-only">"Days"</span></span>
      for part in Part.all {
        <span role="columnheader"><PartIcon part={part}/>{part.label}</span>
      }
    </div>
    for days in ["Weekday", "Weekend"] {
      <div role="row">
        <span role="rowheader">{days}</span>
        for part in Part.all {
          <Cell part={part} is_weekend={days == "Weekend"} missed={missed} next={next}/>
        }
      </div>
    }
  </div>
}

view Cell(part: Part, is_weekend: Bool, missed: List<Slot>, next: Slot?) {
  fn is_here(slot: Slot) -> Bool {
    slot.part == part and slots.is_weekend(slot.date) == is_weekend
  }

  live tries = missed.count(slot => is_here(slot))
  live is_next = next is some(slot) and is_here(slot)

  <span role="cell" class.missed={@tries > 0} class.next={@is_next}>
    if @is_next {
      "Next"
    } else {
      match @tries {
        0 => "Untried"
        1 => "Missed"
        else => "Missed ×{@tries}"
      }
    }
  </span>
}

pub view PartIcon(part: Part) {
  match part {
    :morning => <Icon name={icons.sunrise}/>
    :afternoon => <Icon name={icons.sun}/>
    :evening => <Icon name={icons.moon}/>
  }
}
