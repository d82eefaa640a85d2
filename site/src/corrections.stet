// Changes to a wardrobe that take several steps.
import ./catalog { Garment }
import ./wardrobe { Answer, Change, Wardrobe, changed, removing_is_never_mentioning, replay }

// Puts back answers that were removed, unless their style, size and length has been listed again.
// That may be another garment, and the two mustn't be mixed.
pub fn restored(owned: Wardrobe, removed: [Answer]) -> Wardrobe {
  proved require every later in 0..removed.size {
    every earlier in 0..later {
      not removed[earlier].is_about(removed[later].garment, removed[later].area)
    }
  }

  spec is_listed = any answer in removed { owned.has(answer.garment) }
  claim if is_listed { identical(result, owned) }
  claim if not is_listed { identical(result.answers, owned.answers + removed) }

  if removed.any(answer => owned.has(answer.garment)) { return owned }
  var updated = owned
  for at, answer in removed {
    invariant identical(updated.answers, owned.answers + removed[..at])

    updated = updated.after(:tell(answer))
  }

  updated
}

// Moves a garment's answers to another size or length, unless she has described that one too.
pub fn relabeled(owned: Wardrobe, garment: Garment, corrected: Garment) -> Wardrobe {
  require corrected.style == garment.style
  claim if owned.has(corrected) { identical(result, owned) }

  // Every feel moves with its area, and the other garments' answers stay as they are.
  claim if not owned.has(corrected) {
    identical(
      result.answers,
      owned.answers.filter(answer => answer.garment != garment)
        + under_label(owned.answers, garment, corrected),
    )
  }

  if owned.has(corrected) { return owned }
  moved = owned.answers_about(garment).map(answer => Answer { ..answer, garment: corrected })
  restored(owned.after(:remove(garment)), moved)
}

// The answers about `garment`, as if they'd been given about `corrected`.
spec fn under_label(answers: [Answer], garment: Garment, corrected: Garment) -> [Answer] {
  require corrected.style == garment.style

  answers
    .filter(answer => answer.garment == garment)
    .map(answer => Answer { garment: corrected, area: answer.area, feel: answer.feel })
}

// If she corrects a garment's label, makes any other changes and then removes it, she has the very
// wardrobe that she'd have if she had never mentioned it under either label.
pub proof fn relabeling_leaves_no_trace(
  owned: Wardrobe,
  garment: Garment,
  corrected: Garment,
  later: [Change],
) {
  require corrected.style == garment.style and not owned.has(corrected)

  claim if relabeled(owned, garment, corrected) returns updated {
    identical(
      changed(replay(updated.answers, later), :remove(corrected)),
      replay(
        owned.answers.filter(answer => answer.garment != garment),
        later.filter(change => change.garment() != corrected),
      ),
    )
  }

  if relabeled(owned, garment, corrected) returns updated {
    kept = owned.answers.filter(answer => answer.garment != garment)

    // Removing it takes every answer that moved, and no other. Without this, the search is long.
    prove identical(updated.answers.filter(answer => answer.garment != corrected), kept) by {
      filter_all(kept, answer => answer.garment != corrected)
    }

    removing_is_never_mentioning(updated.answers, later, corrected)
  }
}

// An Undo touches no other garment, whatever has changed since the removal.
pub proof fn undo_leaves_the_rest_alone(before: Wardrobe, garment: Garment, owned: Wardrobe) {
  claim if restored(owned, before.answers_about(garment)) returns undone {
    identical(changed(undone.answers, :remove(garment)), changed(owned.answers, :remove(garment)))
  }
}

// Whatever has changed since the removal, an Undo leaves the garment with just the answers that it
// had, or else changes nothing.
pub proof fn undo_is_all_or_nothing(before: Wardrobe, garment: Garment, owned: Wardrobe) {
  claim if restored(owned, before.answers_about(garment)) returns undone {
    if owned.has(garment) {
      identical(undone.answers, owned.answers)
    } else {
      identical(undone.answers_about(garment), before.answers_about(garment))
    }
  }
}
