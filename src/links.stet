// Decides which layer or gap each description belongs to.
import ./depths { Depth, meters }
import ./descriptions { Description }
import ./intervals { Interval }
import ./problems

pub data Link {
  description: Description,
  interval: Size,    // The index of the interval that it describes.
  beside: Size,      // The index of the one that it starts beside.
  had_choice: Bool,  // It was pushed down past at least one whole interval.
  is_doubtful: Bool = false,
}

// Whether this interval is a rock that carries on from a layer above, with only gaps between.
spec fn resumes(intervals: [Interval], index: Int) -> Bool {
  0 <= index < intervals.size and intervals[index].material is :rock(_) and any above in 0..index {
    intervals[above].material == intervals[index].material
      and every between in above + 1..index { intervals[between].material is not :rock(_) }
  }
}

spec fn begins_run(description: Description) -> Bool {
  description.placed_by is :stated(_) or not description.is_pushed_down
}

spec fn may_move_up(description: Description) -> Bool {
  description.placed_by is :position and description.is_pushed_down
}

// Whether the description at `first` begins a run, which goes on at least as far as `last`.
spec fn is_run(links: [Link], first: Int, last: Int) -> Bool {
  0 <= first < last < links.size
    and (first == 0 or begins_run(links[first].description))
    and every i in first + 1..last + 1 { not begins_run(links[i].description) }
}

// Whether a pushed-down description has found no layer of its own.
spec fn is_spare(links: [Link], intervals: [Interval], index: Int) -> Bool {
  0 < index < links.size
    and (links[index].interval == links[index - 1].interval
      or resumes(intervals, links[index].interval))
}

// Whether a description starts beside the interval that its run's first went to, and it and all
// before it in the run went there too.
spec fn stays_with(links: [Link], first: Int, index: Int) -> Bool {
  0 <= first < index < links.size
    and links[index].beside == links[first].interval
    and every i in first..index + 1 { links[i].interval == links[first].interval }
}

spec fn may_be_from_a_lost_page(description: Description) -> Bool {
  description.is_just_below_skip and description.placed_by is not :stated(_)
}

// Whether a description is at or above a spare one in its run, and neither is its first nor stays
// with it. There's no such exception in a run that may have begun on a lost page.
spec fn may_be_displaced(links: [Link], intervals: [Interval], index: Int) -> Bool {
  0 <= index < links.size and any first in 0..index + 1 {
    (may_be_from_a_lost_page(links[first].description)
        or (first < index and not stays_with(links, first, index)))
      and any spare in index..links.size {
        is_run(links, first, spare) and is_spare(links, intervals, spare)
      }
  }
}

// Whether a description has a spare one at or below it in its run, and has either moved from where
// it starts or left the interval of the one before. It doesn't matter what the run opens with.
spec fn may_have_slipped(links: [Link], intervals: [Interval], index: Int) -> Bool {
  0 < index < links.size
    and (links[index].interval != links[index].beside
      or links[index].interval != links[index - 1].interval)
    and any first in 0..index {
      any spare in index..links.size {
        is_run(links, first, spare) and is_spare(links, intervals, spare)
      }
    }
}

spec fn holds(intervals: [Interval], index: Int, depth: Int) -> Bool {
  0 <= index < intervals.size and intervals[index].top <= depth < intervals[index].bottom
}

// Whether the link goes to the interval at its description's depth. One that's pushed down may go
// to a new layer above that instead, but never to anything below.
spec fn is_placed(found: Link, intervals: [Interval]) -> Bool {
  holds(intervals, found.beside, found.description.depth) and match found.description.placed_by {
    :stated(depth) => holds(intervals, found.interval, depth)
    :nothing => found.interval == found.beside
    :position => found.interval == found.beside
      or (found.description.is_pushed_down
        and found.interval < found.beside
        and intervals[found.interval].material is :rock(_)
        and not resumes(intervals, found.interval))
  }
}

// Whether a description that's moved up to a layer is the first that the layer has had.
spec fn takes_no_used_layer(links: [Link], index: Int) -> Bool {
  if 0 <= index < links.size
      and may_move_up(links[index].description)
      and links[index].interval != links[index].beside {
    every earlier in 0..index { links[earlier].interval != links[index].interval }
  }
}

// A pushed-down description goes to the first layer that was passed over without one. Any other
// goes to the interval at its depth. The links are in the order of the descriptions.
pub fn link(descriptions: [Description], intervals: [Interval]) -> List<Link> {
  // No description is dropped, repeated or altered.
  claim if succeeds {
    result.size == descriptions.size
      and every i in 0..result.size { result[i].description == descriptions[i] }
  }

  claim if succeeds {
    every i in 0..result.size {
      is_placed(result[i], intervals) and takes_no_used_layer(result, i)
    }
  }

  // Text that nothing places is always in doubt. Text that places itself only is if it may be from
  // a lost page, and its run has a description to spare.
  claim if succeeds {
    every i, found in result {
      match found.description.placed_by {
        :nothing => found.is_doubtful
        :stated(_) => not found.is_doubtful
        :position => found.description.is_pushed_down
          or found.is_doubtful
            == (found.description.is_just_below_skip and any spare in i..result.size {
              is_run(result, i, spare) and is_spare(result, intervals, spare)
            })
      }
    }
  }

  // Where a run has a description to spare, each one that may have been displaced is in doubt.
  claim if succeeds {
    every i in 0..result.size {
      if may_be_displaced(result, intervals, i) { result[i].is_doubtful }
    }
  }

  // So is one that's pushed down, and goes back above depth that the pages have skipped.
  claim if succeeds {
    every found in result {
      if may_move_up(found.description)
          and intervals[found.interval].top < found.description.last_skip {
        found.is_doubtful
      }
    }
  }

  // No exception for spare descriptions hides a slip.
  claim if succeeds {
    every i in 0..result.size {
      if may_have_slipped(result, intervals, i) { result[i].is_doubtful }
    }
  }

  // Whether each interval is a layer that still needs a description.
  var is_waiting = new_layers(intervals)
  var links = List<Link>(), first_unpassed = 0
  for description in descriptions {
    invariant every i in 0..intervals.size {
      if is_waiting[i] {
        intervals[i].material is :rock(_) and not resumes(intervals, i)
      }
    }

    invariant every found in links {
      is_placed(found, intervals) and not is_waiting[found.interval]
    }

    invariant every found in links {
      if found.had_choice { may_move_up(found.description) }
    }

    beside = interval_at(intervals, description.depth) else panic("a drawn row is within the log")
    had_choice = description.may_move_up() and first_unpassed < beside
    interval = match description.placed_by {
      :stated(depth) => interval_at(intervals, depth)
        else fail problems.at(description.line, "{meters(depth)} m isn't within the logged depth")
      :position if had_choice => first_set(is_waiting, first_unpassed, beside)
      :position | :nothing => beside
    }

    links.push(Link { description, interval, beside, had_choice })
    is_waiting[interval] = false

    // A note about something further down mustn't cost the layers above it their turn.
    if interval <= beside { first_unpassed = max(first_unpassed, interval + 1) }
  }

  mark_doubts(edit links, intervals)
  mark_spares(edit links, intervals)
  mark_skips(edit links, intervals)
  links
}

fn interval_at(intervals: [Interval], depth: Depth) -> Size? {
  index = intervals.partition_point(interval => interval.bottom <= depth)
  if (try intervals.get(index)).top <= depth { index } else { none }
}

// Says which intervals can be expected to have a description. A gap can't, and nor can a rock that
// just carries on below one.
fn new_layers(intervals: [Interval]) -> List<Bool> {
  claim result.size == intervals.size
  claim every i in 0..result.size {
    result[i] == (intervals[i].material is :rock(_) and not resumes(intervals, i))
  }

  var is_new = List<Bool>(), rock_above: Str? = none
  spec var last_rock = -1
  for at, interval in intervals {
    invariant is_new.size == at and -1 <= last_rock < at
    invariant match rock_above {
      some(rock) => last_rock >= 0 and intervals[last_rock].material == :rock(rock)
      none => last_rock == -1
    }

    invariant every i in last_rock + 1..at { intervals[i].material is not :rock(_) }

    if interval.material is :rock(rock) {
      spec last_rock = at
      is_new.push(rock_above != rock)
      rock_above = rock
    } else {
      is_new.push(false)
    }
  }

  is_new
}

// Returns the index of the first flag that's set from `first` on, or `last` if that comes sooner.
fn first_set(flags: [Bool], first: Size, last: Size) -> Size {
  first + (flags[first..last].find(true) else last - first)
}

spec fn same_but_for_marks(after: [Link], before: [Link]) -> Bool {
  after.size == before.size and every i in 0..after.size {
    after[i] == Link { ..before[i], is_doubtful: after[i].is_doubtful }
  }
}

// Linking by order assumes one description for each layer. That's in doubt where the descriptions
// run out early, or where one is left over, and the doubt passes up the run.
fn mark_doubts(edit links: List<Link>, intervals: [Interval]) {
  claim same_but_for_marks(links, old links)
  claim every found in links {
    if not found.had_choice {
      found.is_doubtful == (found.description.placed_by is :nothing)
    }
  }

  is_new = new_layers(intervals)

  // The first link to each interval. A fragment may be just the end of another description, so its
  // layer may still have none.
  var first_links = Map<Size, Size>()
  for index, found in reverse links {
    if not found.description.may_be_a_fragment() { first_links[found.interval] = index }
  }

  // Below a description, only its own spill counts, since anything else may be just a note.
  var spilled_to = Set<Size>()
  for index in reverse 0..links.size {
    current = copy links[index]
    var runs_out = false
    if current.had_choice and current.interval < current.beside {
      next_layer = first_set(is_new, current.interval + 1, current.beside)
      is_described_above = first_links.get(next_layer) is some(first) and first < index
      runs_out = not is_described_above and not spilled_to.has(next_layer)
    }

    if current.description.may_move_up() { spilled_to.add(current.interval) }
    if not current.description.is_pushed_down { spilled_to = Set() }

    is_shifted = links.get(index + 1) is some(next)
      and next.description.may_move_up()
      and (next.is_doubtful or next.interval == current.interval)
    links[index].is_doubtful =
      current.description.placed_by is :nothing or runs_out or (current.had_choice and is_shifted)
  }
}

// A note that's pushed down takes a layer's turn, and each description after it slips by one, until
// one is left to spare. Any above that in its run could be the note. But one that starts beside the
// interval that the run began with hasn't been pushed out of it, until the run goes elsewhere. That
// doesn't hold if the run may have begun on a lost page, and then even its first is in doubt.
fn mark_spares(edit links: List<Link>, intervals: [Interval]) {
  claim same_but_for_marks(links, old links)
  claim every i in 0..links.size {
    links[i].is_doubtful
      == ((old links)[i].is_doubtful or may_be_displaced(old links, intervals, i))
  }

  is_new = new_layers(intervals)

  // The marks are final as far as `settled`, so a long run isn't gone over for each spare.
  var run_start = 0, settled = 0, has_gone_elsewhere = false
  for index in 1..links.size {
    invariant same_but_for_marks(links, old links) and 0 <= run_start <= settled < index
    invariant run_start == 0 or begins_run((old links)[run_start].description)
    invariant every i in run_start + 1..index { not begins_run((old links)[i].description) }

    invariant has_gone_elsewhere == any i in run_start + 1..settled + 1 {
      (old links)[i].interval != (old links)[run_start].interval
    }

    invariant every i in settled + 1..index { not is_spare(old links, intervals, i) }
    invariant every i in 0..links.size {
      links[i].is_doubtful
        == ((old links)[i].is_doubtful
          or (i <= settled
            and (i < run_start or run_start < settled)
            and may_be_displaced(old links, intervals, i)))
    }

    interval = links[index].interval
    is_resumed = intervals[interval].material is :rock(_) and not is_new[interval]
    if links[index].description.begins_run() {
      run_start = index
      settled = index
      has_gone_elsewhere = false
    } else if is_resumed or interval == links[index - 1].interval {
      began_with = links[run_start].interval
      opening = links[run_start].description
      has_lost_start = opening.is_just_below_skip and not opening.has_stated_depth()
      if has_lost_start { links[run_start].is_doubtful = true }
      for above in settled + 1..index + 1 {
        if links[above].interval != began_with { has_gone_elsewhere = true }
        if has_lost_start or has_gone_elsewhere or links[above].beside != began_with {
          links[above].is_doubtful = true
        }
      }

      settled = index
    }
  }
}

// Where pages skip some depth, a description that seems pushed down from above it may be a note on
// that gap, or be about a layer on a page that was lost.
fn mark_skips(edit links: List<Link>, intervals: [Interval]) {
  claim same_but_for_marks(links, old links)
  claim every i in 0..links.size {
    links[i].is_doubtful
      == ((old links)[i].is_doubtful or crosses_a_skip((old links)[i], intervals))
  }

  for index in 0..links.size {
    if crosses_a_skip(links[index], intervals) { links[index].is_doubtful = true }
  }
}

fn crosses_a_skip(found: Link, intervals: [Interval]) -> Bool {
  found.description.may_move_up() and intervals[found.interval].top < found.description.last_skip
}
