import ./counting { Exception, full }

test "a minute that's marked twice, in any order, is taken off once" {
  rules = Rules { exceptions: [Exception { cause: "rain", share: full / 2, scope: :until_spent }] }
  marks = [
    Mark { fact: :completed, span: Span { start: 100, end: latest } },
    Mark { fact: :cause("rain"), span: Span { start: 20, end: 50 } },
    Mark { fact: :cause("rain"), span: Span { start: 10, end: 40 } },
    Mark { fact: :waiting, span: Span { start: earliest, end: 0 } },
  ]
  expect time_counted(rules, 1000 * full, marks) == 80 * full
}
