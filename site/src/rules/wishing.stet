// A node's wish is what it would answer on a tick, if it were asked. This says how the wishes fit
// together, and proves from the laws that they really are those answers.
import ./laws { Start }
import ./status { Status }
import ./tree { Kind, Tree, nests }

pub fn goes_past(group: Kind, child: Status) -> Bool {
  if group == :priority { child == :failed } else { child is :passed | :concluded | :remembered }
}

pub spec fn are_sound(tree: Tree, start: Start, wishes: [Status]) -> Bool {
  start.last.statuses.size == tree.count()
    and wishes.size == tree.count()
    and every at in 0..tree.count() { is_sound_wish(tree, start, wishes, at) }
}

pub spec fn is_sound_wish(tree: Tree, start: Start, wishes: [Status], at: Size) -> Bool {
  require at < tree.count() == wishes.size and wishes.size == start.last.statuses.size

  if laws.is_done(tree, start, at) { return wishes[at] == :remembered }
  if not wishes[at].was_asked() { return false }
  if laws.is_cooling(tree, start, at) { return wishes[at] == :failed }
  if not tree.kind(at).is_group() { return laws.answers_lawfully(tree, start, wishes, at) }
  agrees_with_its_stop(tree, wishes, at, wishes[at])
    and laws.owns_up_to_its_time(start.last.statuses[at], wishes[at])
}

// Whether a group's wish agrees with that of the child where it stops.
pub spec fn agrees_with_its_stop(tree: Tree, wishes: [Status], group: Size, wish: Status) -> Bool {
  require group < tree.count() == wishes.size

  if gets_to(tree, wishes, group, tree.count()) {
    return if tree.kind(group) == :priority {
      wish == :failed
    } else {
      wish is :passed | :concluded
    }
  }

  any child in 0..tree.count() {
    stops_at(tree, wishes, group, child)
      and wish.is_busy() == wishes[child].is_busy()
      and (wish == :failed) == (wishes[child] == :failed)
      and (wish == :finished)
        == (wishes[child] == :finished and laws.ends_its_group(tree, group, child))
  }
}

pub spec fn stops_at(tree: Tree, wishes: [Status], group: Size, child: Size) -> Bool {
  require group < tree.count() and child < tree.count() == wishes.size

  tree.parent(child) == group
    and gets_to(tree, wishes, group, child)
    and not goes_past(tree.kind(group), wishes[child])
}

// Whether the group goes past every child that comes before the position `end`.
pub spec fn gets_to(tree: Tree, wishes: [Status], group: Size, end: Size) -> Bool {
  require group < tree.count() and end <= tree.count() == wishes.size

  every at in 0..end {
    tree.parent(at) != group or goes_past(tree.kind(group), wishes[at])
  }
}

// A branch that's reached and obeys the laws answers as it wished, whatever the rest of the tree
// does.
pub proof fn wishes_come_true(
  tree: Tree,
  start: Start,
  wishes: [Status],
  now: [Status],
  branch: Size,
) {
  require branch < tree.count() and are_sound(tree, start, wishes)
  require laws.is_lawful_within(tree, start, now, branch)
  claim now[branch] == :skipped or now[branch] == wishes[branch]
  decreases tree.count() - branch

  prove every child in 0..tree.count() {
    if tree.parent(child) == branch { now[child] == :skipped or now[child] == wishes[child] }
  } by {
    prove every at in 0..tree.count() {
      if tree.encloses(child, at) { tree.encloses(branch, at) }
    }

    wishes_come_true(tree, start, wishes, now, child)
  }

  if now[branch].was_asked()
      and tree.kind(branch).is_group()
      and not laws.is_cooling(tree, start, branch) {
    prove every child in 0..tree.count() {
      if tree.parent(child) == branch {
        (now[child] != :skipped) == gets_to(tree, wishes, branch, child)
      }
    }
  }
}

pub proof fn lawful_ticks_agree(
  tree: Tree,
  start: Start,
  wishes: [Status],
  one: [Status],
  other: [Status],
  end: Size,
) {
  require end <= tree.count() and are_sound(tree, start, wishes)
  require laws.is_lawful(tree, start, one) and laws.is_lawful(tree, start, other)
  claim every at in 0..end { one[at] == other[at] }
  decreases end

  if end == 0 { return }
  lawful_ticks_agree(tree, start, wishes, one, other, end - 1)
  wishes_come_true(tree, start, wishes, one, end - 1)
  wishes_come_true(tree, start, wishes, other, end - 1)
}
