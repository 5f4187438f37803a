fn draft(number: Int) -> Comic { Comic { ..comics.blank(), title: "Draft {number}" } }

type Field = title | first | second
type Step = change | type_in(Field) | pause | undo | redo

table burst_of(field: Field) -> Burst {
  :title  => :titling
  :first  => :typing(1)
  :second => :typing(2)
}

test "the history agrees with a plain list of drafts" (steps: List<Step>) {
  var history = History(), comic = draft(-1)
  var drafts: List<Int> = [-1], shown = 0, latest = Step.pause
  for number, step in steps {
    match step {
      :change | :type_in(_) => {
        history.record(comic, if step is :type_in(field) { burst_of(field) } else { none })
        comic = draft(number)
        if step == :change or step != latest { shown += 1 }
        drafts = drafts[..shown] + [number]
      }
      :pause => history.end_burst()
      :undo => {
        expect history.undo(edit comic) == (shown > 0)
        shown = max(shown - 1, 0)
      }
      :redo => {
        expect history.redo(edit comic) == (shown + 1 < drafts.size)

        // With nothing to redo, it doesn't even end a burst.
        if shown + 1 == drafts.size { continue }
        shown += 1
      }
    }

    latest = step
    expect comic == draft(drafts[shown])
  }
}

test "Undo goes back 200 steps" {
  var history = History(), comic = draft(205)
  for number in 0..205 { history.record(draft(number), none) }
  for number in reverse 5..205 { expect history.undo(edit comic) and comic == draft(number) }
  expect not history.can_undo()
}
