// Decides which layer or gap each description belongs to.
part doubts

import ./depths { Depth, meters }
import ./descriptions { Description }
import ./intervals { Interval }
import ./problems

pub data Link {
  description: Description,
  interval: Size,    // The index of the interval that it describes.
  beside: Size,      // The index of the one that it starts beside.
  had_choice: Bool,  // It was pushed down past at least one whole interval.
  is_doubtful: Bool = false,
}

// Whether this interval is a rock that carries on from a layer above, with only gaps between.
spec fn resumes(intervals: [Interval], index: Int) -> Bool {
  0 <= index < intervals.size and intervals[index].material is :rock(_) and any above in 0..index {
    intervals[above].material == intervals[index].material
      and every between in above + 1..index { intervals[between].material is not :rock(_) }
  }
}

spec fn may_move_up(description: Description) -> Bool {
  description.placed_by is :position and description.is_pushed_down
}

spec fn holds(intervals: [Interval], index: Int, depth: Int) -> Bool {
  0 <= index < intervals.size and intervals[index].top <= depth < intervals[index].bottom
}

// Whether the link goes to the interval at its description's depth. One that's pushed down may go
// to a new layer above that instead, but never to anything below.
spec fn is_placed(found: Link, intervals: [Interval]) -> Bool {
  holds(intervals, found.beside, found.description.depth) and match found.description.placed_by {
    :stated(depth) => holds(intervals, found.interval, depth)
    :nothing => found.interval == found.beside
    :position => found.interval == found.beside
      or (found.description.is_pushed_down
        and found.interval < found.beside
        and intervals[found.interval].material is :rock(_)
        and not resumes(intervals, found.interval))
  }
}

// Whether a description that's moved up to a layer is the first that the layer has had.
spec fn takes_no_used_layer(links: [Link], index: Int) -> Bool {
  if 0 <= index < links.size
      and may_move_up(links[index].description)
      and links[index].interval != links[index].beside {
    every earlier in 0..index { links[earlier].interval != links[index].interval }
  }
}

// A pushed-down description goes to the first layer that was passed over without one. Any other
// goes to the interval at its depth. The links are in the order of the descriptions.
pub fn link(descriptions: [Description], intervals: [Interval]) -> List<Link> {
  // No description is dropped, repeated or altered.
  claim if succeeds {
    result.size == descriptions.size
      and every i in 0..result.size { result[i].description == descriptions[i] }
  }

  claim if succeeds {
    every i in 0..result.size {
      is_placed(result[i], intervals) and takes_no_used_layer(result, i)
    }
  }

  // Text that nothing places is always in doubt. Text that places itself only is if it may be from
  // a lost page, and its run has a description to spare.
  claim if succeeds {
    every i, found in result {
      match found.description.placed_by {
        :nothing => found.is_doubtful
        :stated(_) => not found.is_doubtful
        :position => found.description.is_pushed_down
          or found.is_doubtful
            == (found.description.is_in_reach_of_lost_page and any spare in i..result.size {
              is_run(result, i, spare) and is_spare(result, intervals, spare)
            })
      }
    }
  }

  // Where a run has a description to spare, each one that may have been displaced is in doubt.
  claim if succeeds {
    every i in 0..result.size {
      if may_be_displaced(result, intervals, i) { result[i].is_doubtful }
    }
  }

  // So is one that's pushed down, and goes back above depth that the pages have skipped.
  claim if succeeds {
    every found in result {
      if may_move_up(found.description)
          and intervals[found.interval].top < found.description.top_of_skipped_depth {
        found.is_doubtful
      }
    }
  }

  // No exception for spare descriptions hides a slip.
  claim if succeeds {
    every i in 0..result.size {
      if may_have_slipped(result, intervals, i) { result[i].is_doubtful }
    }
  }

  // Whether each interval is a layer that still needs a description.
  var is_waiting = new_layers(intervals)
  var links = List<Link>(), first_unpassed = 0
  for description in descriptions {
    invariant every i in 0..intervals.size {
      if is_waiting[i] {
        intervals[i].material is :rock(_) and not resumes(intervals, i)
      }
    }

    invariant every found in links {
      is_placed(found, intervals) and not is_waiting[found.interval]
    }

    invariant every found in links {
      if found.had_choice { may_move_up(found.description) }
    }

    beside = interval_at(intervals, description.depth) else panic("a drawn row is within the log")
    had_choice = description.may_move_up() and first_unpassed < beside
    interval = match description.placed_by {
      :stated(depth) => interval_at(intervals, depth)
        else fail problems.at(description.line, "{meters(depth)} m isn't within the logged depth")
      :position if had_choice => first_set(is_waiting, first_unpassed, beside)
      :position | :nothing => beside
    }

    links.push(Link { description, interval, beside, had_choice })
    is_waiting[interval] = false

    // A note about something further down mustn't cost the layers above it their turn.
    if interval <= beside { first_unpassed = max(first_unpassed, interval + 1) }
  }

  mark_doubts(edit links, intervals)
  links
}

fn interval_at(intervals: [Interval], depth: Depth) -> Size? {
  index = intervals.partition_point(interval => interval.bottom <= depth)
  if (try intervals.get(index)).top <= depth { index } else { none }
}

// Says which intervals can be expected to have a description. A gap can't, and nor can a rock that
// just carries on below one.
fn new_layers(intervals: [Interval]) -> List<Bool> {
  claim result.size == intervals.size
  claim every i in 0..result.size {
    result[i] == (intervals[i].material is :rock(_) and not resumes(intervals, i))
  }

  var is_new = List<Bool>(), rock_above: Str? = none
  spec var last_rock = -1
  for at, interval in intervals {
    invariant is_new.size == at and -1 <= last_rock < at
    invariant match rock_above {
      some(rock) => last_rock >= 0 and intervals[last_rock].material == :rock(rock)
      none => last_rock == -1
    }

    invariant every i in last_rock + 1..at { intervals[i].material is not :rock(_) }

    if interval.material is :rock(rock) {
      spec last_rock = at
      is_new.push(rock_above != rock)
      rock_above = rock
    } else {
      is_new.push(false)
    }
  }

  is_new
}

// Returns the index of the first flag that's set from `first` on, or `last` if that comes sooner.
fn first_set(flags: [Bool], first: Size, last: Size) -> Size {
  first + (flags[first..last].find(true) else last - first)
}
