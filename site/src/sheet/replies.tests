import ../samples
import ./columns { Choices }

fn gathered(text: Str) -> (Replies, List<Problem>) {
  rows = cells.read(text)
  sound = rows[1..].filter(row => row.broken_at is none)
  gather(
    rows[0],
    rows[1..],
    columns.survey(rows[0], sound, samples.block_party().dishes, Choices {}),
  )
}

test "a guest keeps their first spelling, and their later answers win cell by cell" {
  (replies, problems) =
    gathered("Name,Pie,SOUP,Notes\nZoë,yes,no,Late\nAl  B\nZOE\u{308},,y\nAl B,n\n zoë ,0")
  expect problems.is_empty() and replies.dishes.values() == ["Pie", "SOUP"]
  expect replies.guests.values() == [
    Signer { name: "Zoë", rows: [2, 4, 6] },
    Signer { name: "Al  B", rows: [3] },
    Signer { name: "Al B", rows: [5] },
  ]
  expect replies.answers.size == 3 and replies.answers.get(("al b", "pie")) == false
  expect replies.answers.get(("zoë", "pie")) == false
    and replies.answers.get(("zoë", "soup")) == true
}

test "each problem has its row and head, and doesn't hide the others" {
  long = "W".repeat(31)
  (replies, problems) = gathered(
    "\nPie,Name,pie,{long}\nmaybe,,perhaps,y\n\ny,Al,\"n\"o\ny,{long}\ny,{"é".repeat(30)}\ny,\"Bo"
  )
  expect problems == [
    Problem { fault: :second_column("Pie"), row: 2, head: "pie" },
    Problem { fault: :bad_name(:too_long), row: 2, head: long },
    Problem { fault: :bad_name(:blank), row: 3, head: "Name" },
    Problem { fault: :not_an_answer("maybe"), row: 3, head: "Pie" },
    Problem { fault: :not_an_answer("perhaps"), row: 3, head: "pie" },
    Problem { fault: :broken_quote, row: 5, head: "pie" },
    Problem { fault: :bad_name(:too_long), row: 6, head: "Name" },
    Problem { fault: :broken_quote, row: 8, head: "Name" },
  ]
  expect replies.guests.keys() == ["é".repeat(30)] and replies.dishes.keys() == ["pie"]
}
