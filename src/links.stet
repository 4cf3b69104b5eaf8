// Decides which layer or gap each description belongs to.
import ./depths { Depth, meters }
import ./descriptions { Description }
import ./intervals { Interval }
import ./problems

pub data Link {
  description: Description,
  interval: Size,    // The index of the interval that it describes.
  beside: Size,      // The index of the one that it starts beside.
  had_choice: Bool,  // It was crowded past at least one whole interval.
  is_doubtful: Bool = false,
}

// Whether this interval is a rock that carries on from a layer above, with only gaps between.
spec fn resumes(intervals: [Interval], index: Int) -> Bool {
  0 <= index < intervals.size and intervals[index].material is :rock(_) and any above in 0..index {
    intervals[above].material == intervals[index].material
      and every between in above + 1..index { intervals[between].material is not :rock(_) }
  }
}

// Whether the description at `first` begins a run, which goes on at least as far as `last`.
spec fn is_run(links: [Link], first: Int, last: Int) -> Bool {
  0 <= first < last < links.size
    and links[first].description.position is not :crowded
    and every i in first + 1..last + 1 { links[i].description.position is :crowded }
}

// Whether a crowded description has found no layer of its own.
spec fn is_spare(links: [Link], intervals: [Interval], index: Int) -> Bool {
  0 < index < links.size
    and (links[index].interval == links[index - 1].interval
      or resumes(intervals, links[index].interval))
}

// A crowded description goes to the first layer that was passed over without one. Any other goes to
// the interval at its depth. The links are in the order of the descriptions.
pub fn link(descriptions: [Description], intervals: [Interval]) -> List<Link> {
  // No description is dropped, repeated or altered.
  claim if succeeds {
    result.size == descriptions.size
      and every i in 0..result.size { result[i].description == descriptions[i] }
  }

  // Where a run has a description to spare, each one that may have been displaced is in doubt.
  claim if succeeds {
    every first in 0..result.size {
      every spare in 0..result.size {
        if is_run(result, first, spare) and is_spare(result, intervals, spare) {
          every i in first + 1..spare + 1 {
            result[i].is_doubtful or result[i].beside == result[first].interval
          }
        }
      }
    }
  }

  // Whether each interval is a layer that still needs a description.
  var is_waiting = new_layers(intervals)
  var links = List<Link>(), first_unpassed = 0
  for description in descriptions {
    beside = interval_at(intervals, description.depth) else panic("a drawn row is within the log")
    had_choice = description.position is :crowded and first_unpassed < beside
    interval = match description.position {
      :stated(depth) => interval_at(intervals, depth)
        else fail problems.at(description.line, "{meters(depth)} m isn't within the logged depth")
      :crowded if had_choice => first_set(is_waiting, first_unpassed, beside)
      :crowded | :free | :adrift => beside
    }

    links.push(Link { description, interval, beside, had_choice })
    is_waiting[interval] = false

    // A note about something further down mustn't cost the layers above it their turn.
    if interval <= beside { first_unpassed = max(first_unpassed, interval + 1) }
  }

  mark_doubts(edit links, intervals)
  links
}

fn interval_at(intervals: [Interval], depth: Depth) -> Size? {
  index = intervals.partition_point(interval => interval.bottom <= depth)
  if (try intervals.get(index)).top <= depth { index } else { none }
}

// Says which intervals can be expected to have a description. A gap can't, and nor can a rock that
// just carries on below one.
fn new_layers(intervals: [Interval]) -> List<Bool> {
  var is_new = List<Bool>(), rock_above: Str? = none
  for interval in intervals {
    if interval.material is :rock(rock) {
      is_new.push(rock_above != rock)
      rock_above = rock
    } else {
      is_new.push(false)
    }
  }

  is_new
}

// Returns the index of the first flag that's set from `first` on, or `last` if that comes sooner.
fn first_set(flags: [Bool], first: Size, last: Size) -> Size {
  first + (flags[first..last].find(true) else last - first)
}

// Linking by order assumes one description for each layer. That's in doubt where the descriptions
// run out early, or where one is left over, and the doubt passes up the crowded run.
fn mark_doubts(edit links: List<Link>, intervals: [Interval]) {
  claim links.size == old links.size
  claim every i in 0..links.size { links[i].description == (old links)[i].description }

  is_new = new_layers(intervals)
  described = Set.of(links.map(each_link => each_link.interval))
  for index in reverse 0..links.size {
    current = copy links[index]
    runs_out = current.interval < current.beside
      and not described.has(first_set(is_new, current.interval + 1, current.beside))
    is_shifted = links.get(index + 1) is some(next)
      and next.description.position is :crowded
      and (next.is_doubtful or next.interval == current.interval)
    links[index].is_doubtful =
      current.description.position is :adrift or (current.had_choice and (runs_out or is_shifted))
  }
}
