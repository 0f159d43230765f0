import ./category { Category, Group }
import ./examples { formulas_in, noise, relation_of, sheet_of, table_of }
import ./formula { Term }
import ./scope { Scope }
import ./solve { solve }

test "a plan's formula is omitted once it's listed for the region that the plan is sold in" {
  // The plan explains the most, so it goes first. Only the north has the gold plan.
  csv = table_of("region,plan,net,tax,fee", 120, row => {
    (region, tax) = if row % 5 < 3 { ("north", 20) } else { ("south", 5) }
    (plan, fee) = [("basic", 4), ("plus", 2), ("gold", 1)][row % 5 % 3]
    net = noise(row, 0)
    "{region},{plan},{net},{net * tax}e-2,{net * fee}e-2"
  })

  expect formulas_in(csv) == [
    "tax = 0.2 * net where region is north",
    "tax = 0.05 * net where region is south",
    "fee = 0.04 * net where plan is basic",
    "fee = 0.01 * net where plan is gold",
    "fee = 0.02 * net where plan is plus",
  ]
}

// Says that two columns are in proportion, from one row up to another.
data Link { left: Size, right: Size, from: Size = 0, to: Size = 60 }

// Returns the links that are kept, where c = 3 * a, and b = 2 * a in all but the last ten rows.
fn kept(links: [Link]) -> List<Link> {
  sheet = sheet_of(table_of("a,b,c", 60, row => {
    "{row + 1},{(row + 1) * if row < 50 { 2 } else { 7 }},{(row + 1) * 3}"
  }))

  all = links.map(link => listed_for(sheet, link))
  var listed = copy all
  omit_consequences(sheet, edit listed)
  listed.map(each => links[all.find(each) else panic("nothing is added")])
}

fn listed_for(sheet: Sheet, link: Link) -> Listed {
  terms = [Term.column(link.left), :column(link.right)]
  solution = solve(sheet, terms, [link.from]) else panic("one row settles a proportion")
  group = Group { label: "some", rows: sheet.all_rows()[link.from..link.to] }
  scope = Scope(Category { name: "rows", column: none, groups: [group] }, [0])
  found = Finding.of(sheet, solution, scope) else panic("the other rows confirm it")
  Listed { relation: relation_of([(1, :constant)]), finding: found, examples: [] }
}

const a_b = Link { left: 0, right: 1 }
const a_c = Link { left: 0, right: 2 }
const b_c = Link { left: 1, right: 2 }

test "of formulas that follow from each other, only the last is omitted" {
  expect kept([a_b, a_c, b_c]) == [a_b, a_c]
  expect kept([a_b, a_b]) == [a_b]
}

test "a formula is omitted for one that covers all of its rows, whichever is first" {
  part = Link { ..a_b, to: 20 }
  expect kept(each([part, a_b], [a_b, part])) == [a_b]

  overlapping = Link { ..a_b, from: 1 }
  expect kept([overlapping, part]) == [overlapping, part]
}

test "nothing follows from a formula in the rows where it fails" {
  links = [a_b, a_c, Link { ..a_b, from: 50 }, Link { ..b_c, from: 50 }]
  expect kept(links) == links[..3]

  // With a_b, which fails in those rows, and b_c, the last would be a weighted sum of the others.
  both_fail = [a_b, b_c, links[2], links[3]]
  expect kept(both_fail) == both_fail
}
