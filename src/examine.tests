import ./examples { relation_of }

fn proportion(factor: Int) -> Proposal {
  relation = relation_of([(factor, :column(0)), (-1, :column(1))])
  Proposal { relation, sample: [0], break_rate: 0.0 }
}

test "two proposals that keep replacing each other come to an end" {
  var visits = 0
  in_order([Candidate { group: 0, proposal: proportion(2) }], _ => {
    visits += 1
    if visits > 10 { none } else { proportion(2 + visits % 2) }
  })

  expect visits == 3
}
