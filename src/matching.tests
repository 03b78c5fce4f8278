import ./labels
import ./samples { batch_of }

fn matched(orders: [Str], pieces: [Str]) -> List<Coat> {
  batch = batch_of(orders, pieces)
  ignoring_fit(batch, openings.find(batch, labels.passing_coats(batch)))
}

test "one complete coat is better than two halves" {
  coats = matched(
    ["A,M,PBI,quilt,", "B,M,PBI,quilt,"],
    ["S,shell,PBI,A,110,64", "L,liner,quilt,B,104,62"],
  )
  expect coats.has(Coat { shell: 0, liner: 1 }) and coats.has(Coat {})
}

test "a piece gives up its own order if that saves a remake" {
  coats = matched(
    ["A,M,PBI,quilt,", "B,M,PBI,quilt,sleeve +1"],
    ["either,shell,PBI,A,110,65", "short,shell,PBI,B,110,64"],
  )
  expect coats == [Coat { shell: 1 }, Coat { shell: 0 }]
}

test "labels stay as they are when nothing is gained" {
  coats = matched(
    ["A,M,PBI,quilt,", "B,M,PBI,quilt,", "C,M,PBI,quilt,"],
    ["SC,shell,PBI,C,110,64", "SB,shell,PBI,B,110,64"],
  )
  expect coats == [Coat {}, Coat { shell: 1 }, Coat { shell: 0 }]
}

test "an order with no candidates gets nothing" {
  expect matched(["A,M,PBI,quilt,"], ["large,shell,PBI,A,118,66"]) == [Coat {}]
}
