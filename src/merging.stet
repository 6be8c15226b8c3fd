// Runs merges: chooses one, saves its progress after each step, and switches the manifest to its
// output. Searches, batches and withdrawals carry on meanwhile.
import ./copier { Copier }
import ./damage { Damaged }
import ./manifest { Manifest, Merge, Progress }
import ./policy { Goal }
import ./restore
import ./segment
import ./segment_files
import ./specs { keeps_dates, keeps_ids }
import ./store { Index }
import ./tree { Tree }

// `steps` is how many may still be taken, or none for as many as the goal needs.
pub data Allowance { steps: Int?, step_bytes: Int }

// The merge met a damaged file, and has been given up. The index is as it was.
pub data Abandoned { damage: Damaged }

pub type Event = resumed(Merge) | paused(Merge) | finished(Merge)

// Carries on with an interrupted merge, if there is one, and then merges until `goal` is reached.
pub fn run(index: Index, goal: Goal, edit allowance: Allowance, tell: fn(Event)) {
  // No step of a merge gives an id a text, or takes one away.
  claim before store.save(_, saved) { last store.load returned loaded and keeps_ids(loaded, saved) }

  // Nor does it change a date, or lose one.
  claim before store.save(_, saved) {
    last store.load returned loaded and keeps_dates(loaded, saved)
  }

  _turn = index.segments.lock()
  if store.load(index.folder).merge is some(merge) { tell(:resumed(merge)) }
  while allowance.steps != 0 and next_merge(index, goal) is some(next) {
    var merge = next
    event = advance(index, edit merge, edit allowance) catch Damaged(damage) {
      change_merge(index, merge, (edit latest) => latest.abandon_merge())
      fail Abandoned { damage }
    }

    tell(event)
  }
}

// Even with nothing to merge, this commits, and so clears up after a run that was killed.
fn next_merge(index: Index, goal: Goal) -> Merge? {
  store.change(index, (edit latest) => {
    if latest.merge is none and policy.choose(latest.segments, goal) is some(numbers) {
      latest.begin_merge(numbers)
    }

    latest.merge
  })
}

fn change_merge<E>(index: Index, merge: Merge, make: fn(edit Manifest) fails E) {
  store.change(index, (edit latest) => {
    restore.require_merge(latest, merge)
    make(edit latest)
  })
}

fn advance(index: Index, edit merge: Merge, edit allowance: Allowance) -> Event {
  // The manifest is switched only to an output that has been read back whole.
  claim before Manifest.finish_merge(_, switched) {
    any segment_files.open_tree(_, number, checked) returned opened {
      number == (old merge).output and checked == switched and Tree.verify(opened) returned _
    }
  }

  if merge.progress.stage is not :written(_) { take_steps(index, edit merge, edit allowance) }
  :written(root) = merge.progress.stage else return :paused(merge)
  segment_files.open_tree(index.segments, merge.output, root).verify()
  change_merge(index, merge, (edit latest) => latest.finish_merge(root))
  :finished(merge)
}

// Leaves `merge` with the last progress that it saved.
fn take_steps(index: Index, edit merge: Merge, edit allowance: Allowance) {
  // The progress that's saved is of work that's durable.
  claim before Manifest.save_progress(_, saved) {
    last tree.Writer.pause returned draft and saved.draft == draft
  }

  // It writes to its output, and to no other segment.
  claim before segment_files.open_output(_, number, _) { number == (old merge).output }

  inputs =
    Copier(merge, (number, listed) => segment_files.open_tree(index.segments, number, listed.root))
  var out = segment.Writer(resume_output(index, merge))
  while allowance.steps != 0 and merge.progress.stage is not :written(_) {
    stage = inputs.step(edit out, merge.progress.stage, allowance.step_bytes)
    progress = Progress { stage, draft: out.tree.pause() }
    change_merge(index, merge, (edit latest) => {
      restore.require_output(index.segments, merge.output, progress.draft.size)
      latest.save_progress(progress)
    })

    merge.progress = progress
    if edit allowance.steps is some(steps) { steps -= 1 }
  }
}

// This makes, removes and renames files, so it holds the lock that a backup does.
fn resume_output(index: Index, merge: Merge) -> tree.Writer {
  _lock = index.folder.lock()
  restore.require_merge(store.load(index.folder), merge)
  file = segment_files.open_output(index.segments, merge.output, merge.progress.draft.size)
  tree.Writer(file, merge.progress.draft)
}

pub fn describe(merge: Merge) -> Text {
  inputs = merge.inputs.map((number, _) => "{number}").join(", ")
  "{inputs} into {merge.output}"
}

pub fn describe_progress(merge: Merge) -> Text {
  done: Text = match merge.progress.stage {
    :texts(copied) => copied.with_noun("text", "texts")
    :names(_) | :ids(_) | :words([]) => "the texts"
    :words(last) => "the word \"{last.utf8_lossy()}\""
    :written(_) => "the last word"
  }

  "{describe(merge)} after {done}"
}
