// Compares the package with a plain version, in which each key carries a label for its group.
import groups { Group, Groups, Handle, UnknownKey }
import random

type Label = Int
type Member { key: u8, label: Label }

// A handle that was given out. It has no label once it leads nowhere.
type Issued { handle: Handle, label: Label?, is_current: Bool }

// A snapshot, with what the plain version held at the time.
type Save { snapshot: List<u8>, members: List<Member>, issued: List<Issued> }

// The members are in the order that they were added.
type Model {
  members: List<Member> = [],
  issued: List<Issued> = [],
  last_label: Label = 0,
  saves: List<Save> = [],
  last_run: Int = 0,
}

fn Model.label(self, key: u8) -> Label? { @members.first_where(member => member.key == key)?.label }

fn Model.keys(self, label: Label) -> List<u8> {
  @members.filter(member => member.label == label).map(member => member.key)
}

fn Model.current(self, label: Label) -> Handle? {
  @issued.first_where(issued => issued.label == label and issued.is_current)?.handle
}

// A group comes where its oldest member does.
fn Model.groups(self) -> List<List<u8>> {
  var labels = List<Label>()
  for member in @members { labels.push_unique(member.label) }
  labels.map(label => @keys(label))
}

fn Model.new_label(edit self) -> Label {
  @last_label += 1
  @last_label
}

fn Model.relabel(edit self, key: u8, label: Label) {
  for edit member in @members {
    if member.key == key { member.label = label }
  }
}

fn Model.merge(edit self, keeper: Label, absorbed: Label) {
  has_handle = @current(keeper) is not none
  for key in @keys(absorbed) { @relabel(key, keeper) }
  for edit issued in @issued {
    if issued.label != absorbed { continue }
    issued.label = keeper
    if has_handle { issued.is_current = false }
  }
}

// The handles that were given out since the save are still asked about, and have to lead nowhere.
fn Model.go_back_to(edit self, save: Save) {
  @members = save.members
  for at in 0..@issued.size {
    @issued[at] = save.issued.get(at) else Issued { ..@issued[at], label: none }
  }
}

type Step =
  | add(u8)
  | remove(u8)
  | clear
  | merge(u8, u8)
  | move(u8, u8)
  | split_off(u8)
  | ask_for_handle(u8)
  | forget_handle(u8)
  | forget_old_handles
  | save
  | load(u8)

fn take_step(edit real: Groups<u8>, edit model: Model, step: Step) {
  match step {
    :add(key) => {
      is_new = model.label(key) is none
      expect real.add(key) == is_new
      label = model.new_label()
      if is_new { model.members.push(Member { key, label }) }
    }
    :remove(key) => {
      expect real.remove(key) == (model.label(key) is not none)
      model.members.retain(member => member.key != key)
    }
    :clear => {
      expect real.clear() == model.members.size and real.stored_nodes() == 0
      model.members.clear()
    }
    :merge(a, b) => if model.label(a) is some(keeper) and model.label(b) is some(absorbed) {
      expect real.merge(a, b) == (keeper != absorbed)
      if keeper != absorbed { model.merge(keeper, absorbed) }
    } else {
      expect real.merge(a, b) fails UnknownKey {}
    }
    :move(key, to) => if model.label(key) is some(source) and model.label(to) is some(target) {
      expect real.move(key, to) == (source != target)
      model.relabel(key, target)
    } else {
      expect real.move(key, to) fails UnknownKey {}
    }
    :split_off(key) => if model.label(key) is some(label) {
      has_company = model.keys(label).size > 1
      expect real.split_off(key) == has_company
      alone = model.new_label()
      if has_company { model.relabel(key, alone) }
    } else {
      expect real.split_off(key) fails UnknownKey {}
    }
    :ask_for_handle(key) => if model.label(key) is some(label) {
      handle = real.handle_of(key)
      if model.current(label) is none {
        expect model.issued.all(issued => issued.handle != handle)
        model.issued.push(Issued { handle, label, is_current: true })
      }

      expect model.current(label) == handle and Handle.read("{handle}") == handle
    } else {
      expect real.handle_of(key) fails UnknownKey {}
    }
    :forget_handle(pick) => if edit model.issued.get(model.issued.size - 1 - pick) is some(issued) {
      is_old = issued.label is not none and not issued.is_current
      expect real.forget_handle(issued.handle) == is_old
      if is_old { issued.label = none }
    }
    :forget_old_handles => {
      real.forget_old_handles()
      for edit issued in model.issued {
        if not issued.is_current { issued.label = none }
      }
    }
    :save => if model.last_run == Int.max_value() {
      expect real.save() fails :largest_run
    } else {
      model.saves.push(Save { snapshot: real.save(), members: model.members, issued: model.issued })
    }
    :load(pick) => if model.saves.get(model.saves.size - 1 - pick) is some(save) {
      model.last_run += 1
      real = Groups<u8>.load(save.snapshot, model.last_run)
      model.go_back_to(save)
      expect real.stored_nodes() == real.key_count()
      expect real.groups().all(group => group.vacant_nodes() == 0)
    }
  }

  for edit issued in model.issued {
    if issued.label is some(label) and model.members.all(member => member.label != label) {
      issued.label = none
    }
  }
}

fn expect_group(group: Group<u8>?, keys: [u8]) {
  expect group?.members() == keys
  expect group?.size() == keys.size and group?.oldest() == keys[0]
  expect group?.vacant_nodes() is some(vacant) and vacant <= keys.size
}

fn expect_same_answers(real: Groups<u8>, model: Model, key_limit: u8) {
  expect real.key_count() == model.members.size
  expect real.groups().map(group => group.members()) == model.groups()
  expect real.group_count() == model.groups().size
  expect real.old_handle_count()
    == model.issued.count(issued => issued.label is not none and not issued.is_current)
  expect real.stored_nodes() <= 4 * model.members.size + 8
  for key in 0..key_limit {
    expect real.has(key) == (model.label(key) is not none)
    if model.label(key) is some(label) {
      expect_group(real.group_of(key), model.keys(label))
      for other in model.members {
        expect real.are_together(key, other.key) == (other.label == label)
      }
    } else {
      expect real.group_of(key) is none
    }
  }

  for issued in model.issued {
    if issued.label is some(label) {
      expect_group(real.group(issued.handle), model.keys(label))
      expect real.current_handle(issued.handle) == model.current(label)
    } else {
      expect real.group(issued.handle) is none and real.current_handle(issued.handle) is none
    }
  }
}

test "any steps give the plain version's answers" (steps: List<Step>) {
  var real = Groups<u8>.new(), model = Model {}
  for key in 0..8 { take_step(edit real, edit model, :add(u8(key))) }
  for step in steps {
    take_step(edit real, edit model, step)
    expect_same_answers(real, model, 12)

    // The keys come back in another order, or most of the later steps would name unknown ones.
    if step is :clear {
      for key in reverse 0..8 { take_step(edit real, edit model, :add(u8(key))) }
    }
  }
}

fn random_step(edit rng: random.Rng, key_limit: u8, is_growing: Bool) -> Step {
  (a, b) = (u8(rng.below(key_limit)), u8(rng.below(key_limit)))
  match rng.below(100) {
    0..=54 => if is_growing { :add(a) } else { :remove(a) }
    55..=69 => :merge(a, b)
    70..=76 => :move(a, b)
    77..=81 => :split_off(a)
    82..=95 => :ask_for_handle(a)
    96..=98 => :forget_handle(a / 4)
    else => :forget_old_handles
  }
}

// Takes the step that `step_at` returns for each position, and compares the answers after each.
fn expect_same_throughout(step_count: Int, key_limit: u8, step_at: fn(Int) -> Step, run: Int = 0) {
  var real = Groups<u8>.new(run), model = Model { last_run: run }
  for at in 0..step_count {
    take_step(edit real, edit model, step_at(at))
    expect_same_answers(real, model, key_limit)
  }
}

// Generated lists of steps are too short to reach a compaction.
test "a population that swells and shrinks gives the plain version's answers" {
  key_limit: u8 = 24
  var rng = random.new(u64(each(0..8)))
  expect_same_throughout(900, key_limit, at => random_step(edit rng, key_limit, at % 300 < 170))
}

test "a population that's saved, and goes back to any of its saves, gives the plain version's answers" {
  key_limit: u8 = 16
  var rng = random.new(u64(each(0..8)))
  expect_same_throughout(600, key_limit, at => match rng.below(20) {
    0 | 1 => :save
    2 => :load(u8(rng.below(3)))
    else => random_step(edit rng, key_limit, at % 200 < 140)
  })
}

test "a population with the largest run number gives the plain version's answers" {
  key_limit: u8 = 16
  var rng = random.new(1)
  expect_same_throughout(
    800,
    key_limit,
    at => if at % 2 == 0 { random_step(edit rng, key_limit, at % 400 < 280) } else { :save },
    run: Int.max_value(),
  )
}

test "a population that's cleared between saves and loads gives the plain version's answers" {
  key_limit: u8 = 8
  var rng = random.new(u64(each(0..8)))
  expect_same_throughout(600, key_limit, _ => match rng.below(30) {
    0 => :clear
    1 | 2 => :save
    3 => :load(u8(rng.below(3)))
    else => random_step(edit rng, key_limit, is_growing: rng.below(4) > 0)
  })
}

// Random merges make trees that are too flat to need a rebuild.
test "a tall tree that's emptied from the inside gives the plain version's answers" {
  var steps = List.filled_by(17, key => Step.add(u8(key)))
  for half in [1, 2, 4, 8] {
    for first in 0..16 by 2 * half {
      steps += [:ask_for_handle(u8(first)), :merge(u8(first), u8(first + half))]
    }
  }

  way = each("remove", "move", "split off")
  for key in List.filled_by(16, at => u8(at)).sorted_by(at => at % 2) {
    steps.push(match way {
      "remove" => :remove(key)
      "move" => :move(key, 16)
      else => :split_off(key)
    })
  }

  expect_same_throughout(steps.size, 17, at => steps[at])
}
