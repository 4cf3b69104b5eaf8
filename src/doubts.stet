// Decides which links are in doubt. README.md gives these rules under "When a link is in doubt".
part of links

import ./descriptions { Description }
import ./intervals { Interval }

spec fn begins_run(description: Description) -> Bool {
  description.placed_by is :stated(_) or not description.is_pushed_down
}

// Whether the description at `first` begins a run, which goes on at least as far as `last`.
spec fn is_run(links: [Link], first: Int, last: Int) -> Bool {
  0 <= first < last < links.size
    and (first == 0 or begins_run(links[first].description))
    and every i in first + 1..last + 1 { not begins_run(links[i].description) }
}

// Whether a pushed-down description has found no layer of its own.
spec fn is_spare(links: [Link], intervals: [Interval], index: Int) -> Bool {
  0 < index < links.size
    and (links[index].interval == links[index - 1].interval
      or resumes(intervals, links[index].interval))
}

// Whether a description starts beside the interval that its run's first went to, and it and all
// before it in the run went there too.
spec fn stays_with(links: [Link], first: Int, index: Int) -> Bool {
  0 <= first < index < links.size
    and links[index].beside == links[first].interval
    and every i in first..index + 1 { links[i].interval == links[first].interval }
}

spec fn may_be_from_a_lost_page(description: Description) -> Bool {
  description.is_in_reach_of_lost_page and description.placed_by is not :stated(_)
}

// Whether a description is at or above a spare one in its run, and neither is its first nor stays
// with it. There's no such exception in a run that may have begun on a lost page.
spec fn may_be_displaced(links: [Link], intervals: [Interval], index: Int) -> Bool {
  0 <= index < links.size and any first in 0..index + 1 {
    (may_be_from_a_lost_page(links[first].description)
        or (first < index and not stays_with(links, first, index)))
      and any spare in index..links.size {
        is_run(links, first, spare) and is_spare(links, intervals, spare)
      }
  }
}

// Whether a description has a spare one at or below it in its run, and has either moved from where
// it starts or left the interval of the one before. It doesn't matter what the run opens with.
spec fn may_have_slipped(links: [Link], intervals: [Interval], index: Int) -> Bool {
  0 < index < links.size
    and (links[index].interval != links[index].beside
      or links[index].interval != links[index - 1].interval)
    and any first in 0..index {
      any spare in index..links.size {
        is_run(links, first, spare) and is_spare(links, intervals, spare)
      }
    }
}

// Whether one of the rules that are proved puts the link in doubt.
spec fn must_be_marked(links: [Link], intervals: [Interval], index: Int) -> Bool {
  0 <= index < links.size
    and (links[index].description.placed_by is :nothing
      or may_be_displaced(links, intervals, index)
      or (may_move_up(links[index].description)
        and intervals.get(links[index].interval) is some(interval)
        and interval.top < links[index].description.top_of_skipped_depth))
}

spec fn same_but_for_marks(after: [Link], before: [Link]) -> Bool {
  after.size == before.size and every i in 0..after.size {
    after[i] == Link { ..before[i], is_doubtful: after[i].is_doubtful }
  }
}

// Sets all of the marks. No rule looks at another's answer, so their order doesn't matter.
fn mark_doubts(edit links: List<Link>, intervals: [Interval]) {
  claim same_but_for_marks(links, old links)
  claim every i in 0..links.size {
    if must_be_marked(old links, intervals, i) { links[i].is_doubtful }
  }

  // The rules for too few and too many only mark a description that had a choice of layers.
  claim every i in 0..links.size {
    if links[i].is_doubtful {
      must_be_marked(old links, intervals, i) or links[i].had_choice
    }
  }

  too_few = too_few_to_go_round(links, intervals)
  too_many = too_many_to_go_round(links)
  displaced = displaced_by_spares(links, intervals)
  for index in 0..links.size {
    links[index].is_doubtful = links[index].description.placed_by is :nothing
      or too_few[index]
      or too_many[index]
      or displaced[index]
      or crosses_skipped_depth(links[index], intervals)
  }
}

// Linking by order assumes one description for each layer. That's in doubt for one that has moved
// up, if the next layer that it was pushed past is left with none.
fn too_few_to_go_round(links: [Link], intervals: [Interval]) -> List<Bool> {
  claim result.size == links.size
  claim every i in 0..links.size {
    if result[i] { links[i].had_choice }
  }

  is_new = new_layers(intervals)

  // The first link to each interval. A fragment may be just the end of another description, so its
  // layer may still have none.
  var first_links = Map<Size, Size>()
  for index, found in reverse links {
    if not found.description.may_be_a_fragment() { first_links[found.interval] = index }
  }

  // Below a description, only its own spill counts, since anything else may be just a note. A spill
  // takes in all that's pushed down, so it carries on past an @ depth, where a run ends.
  var runs_out = List.filled(links.size, false), spilled_to = Set<Size>()
  for index, found in reverse links {
    if found.had_choice and found.interval < found.beside {
      next_layer = first_set(is_new, found.interval + 1, found.beside)
      is_described_above = first_links.get(next_layer) is some(first) and first < index
      runs_out[index] = not is_described_above and not spilled_to.has(next_layer)
    }

    if found.description.may_move_up() { spilled_to.add(found.interval) }
    if not found.description.is_pushed_down { spilled_to = Set() }
  }

  passed_up(runs_out, links)
}

// It's in doubt too if the next description is left over, and goes to the same layer or gap.
fn too_many_to_go_round(links: [Link]) -> List<Bool> {
  claim result.size == links.size
  claim every i in 0..links.size {
    if result[i] { links[i].had_choice }
  }

  leaves_one_over = List.filled_by(links.size, index => {
    links[index].had_choice
      and links.get(index + 1) is some(next)
      and next.description.may_move_up()
      and next.interval == links[index].interval
  })

  passed_up(leaves_one_over, links)
}

// The slip may have begun higher, so a doubt passes up through each description that had a choice.
fn passed_up(take doubts: List<Bool>, links: [Link]) -> List<Bool> {
  require doubts.size == links.size

  for index in reverse 1..links.size {
    if doubts[index] and links[index - 1].had_choice { doubts[index - 1] = true }
  }

  doubts
}

// A note that's pushed down takes a layer's turn, and each description after it slips by one, until
// one is left to spare. Any above that in its run could be the note. But one that starts beside the
// interval that the run began with hasn't been pushed out of it, until the run goes elsewhere. That
// doesn't hold if the run may have begun on a lost page, and then even its first is in doubt.
fn displaced_by_spares(links: [Link], intervals: [Interval]) -> List<Bool> {
  claim result.size == links.size
  claim every i in 0..links.size { result[i] == may_be_displaced(links, intervals, i) }

  is_new = new_layers(intervals)
  var displaced = List.filled(links.size, false)

  // The answers are final as far as `settled`, so a long run isn't gone over for each spare.
  var run_start = 0, settled = 0, has_gone_elsewhere = false
  for index in 1..links.size {
    invariant displaced.size == links.size and 0 <= run_start <= settled < index
    invariant run_start == 0 or begins_run(links[run_start].description)
    invariant every i in run_start + 1..index { not begins_run(links[i].description) }
    invariant has_gone_elsewhere
      == any i in run_start + 1..settled + 1 { links[i].interval != links[run_start].interval }

    invariant every i in settled + 1..index { not is_spare(links, intervals, i) }
    invariant every i in 0..links.size {
      displaced[i]
        == (i <= settled
          and (i < run_start or run_start < settled)
          and may_be_displaced(links, intervals, i))
    }

    interval = links[index].interval
    is_resumed = intervals[interval].material is :rock(_) and not is_new[interval]
    if links[index].description.begins_run() {
      run_start = index
      settled = index
      has_gone_elsewhere = false
    } else if is_resumed or interval == links[index - 1].interval {
      began_with = links[run_start].interval
      opening = links[run_start].description
      has_lost_start = opening.is_in_reach_of_lost_page and not opening.has_stated_depth()
      if has_lost_start { displaced[run_start] = true }
      for above in settled + 1..index + 1 {
        if links[above].interval != began_with { has_gone_elsewhere = true }
        if has_lost_start or has_gone_elsewhere or links[above].beside != began_with {
          displaced[above] = true
        }
      }

      settled = index
    }
  }

  displaced
}

// Where pages skip some depth, a description that seems pushed down from above it may be a note on
// that gap, or be about a layer on a page that was lost.
fn crosses_skipped_depth(found: Link, intervals: [Interval]) -> Bool {
  found.description.may_move_up()
    and intervals[found.interval].top < found.description.top_of_skipped_depth
}
