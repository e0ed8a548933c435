fn core_of(needs: List<List<Int>>) -> List<List<Int>> { collapse(Network { needs }).core.needs }

test "nested chains and branches collapse to one block" {
  collapsed = collapse(Network { needs: [[], [0], [0], [2], [1, 3]] })
  expect collapsed.merges == [
    Merge { link: :chain, first: 2, second: 3 },
    Merge { link: :parallel, first: 1, second: 5 },
    Merge { link: :chain, first: 0, second: 6 },
    Merge { link: :chain, first: 7, second: 4 },
  ]
  expect collapsed.core_blocks == [8]
}

test "a need that's implied by others doesn't stop a collapse" {
  expect core_of([[], [0], [0, 1], [0, 1, 2]]) == [[]]
}

test "stages in which every task needs the whole stage before collapse" {
  expect core_of([[], [], [0, 1], [0, 1], [2, 3], [2, 3]]) == [[]]
}

test "branches that share only some of their needs stay apart" {
  expect core_of([[], [], [0], [0, 1]]) == [[], [], [0], [0, 1]]
  expect core_of([[], [], [0], [0, 1], [2], [0, 1]]) == [[], [], [0], [0, 1]]
}
