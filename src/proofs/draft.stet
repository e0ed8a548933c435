// Why numbering the tasks and putting them in order loses nothing that was written.
part of draft

spec fn Draft.is_position(self, name: Str, position: Int) -> Bool {
  0 <= position < @tasks.size and @tasks.entry_list()[position].key == name
}

spec fn Draft.are_positions(self, names: [Text], positions: [Int]) -> Bool {
  names.size == positions.size and every at, name in names { @is_position(name, positions[at]) }
}

spec fn Draft.are_numbered(self, needs: [List<Int>]) -> Bool {
  needs.size == @tasks.size
    and every at, task in @tasks.entry_list() { @are_positions(task.value.needs, needs[at]) }
}

proof fn tasks_are_kept(draft: Draft, needs: [List<Int>], arranged: Arranged, plan: Plan) {
  spec lines = draft.tasks.entry_list()

  require draft.are_numbered(needs),
    arranged.is_of(needs),
    identical(plan.network, arranged.network)
  require every task, original in arranged.originals {
    plan.names[task] == lines[original].key
      and draft.are_known(
        lines[original].key,
        lines[original].value.durations,
        plan.durations[task],
      )
  }

  claim draft.has_tasks_of(plan)

  prove every task, original in arranged.originals {
    every need in plan.network.needs[task] { lines[original].value.needs.has(plan.names[need]) }
  } by {
    prove needs[original].has(arranged.originals[need])
  }

  prove every task, original in arranged.originals {
    every at, other in lines[original].value.needs {
      any need in plan.network.needs[task] { plan.names[need] == other }
    }
  } by {
    prove draft.is_position(other, needs[original][at])
  }
}
