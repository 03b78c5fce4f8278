import ./samples { batch_of }

fn beside(piece: Str) -> List<Window> {
  batch = batch_of(["A,M,PBI,quilt,sleeve +3"], [piece])
  layer = batch.pieces[0].layer
  audited = plan.audit(batch, [Coat {}.using(layer, 0)]) else panic("the piece meets the order")
  ticket(audited, 0, layer.other()).windows
}

test "with no mate, a remake leaves room for the other new layer" {
  batch = batch_of(["A,M,PBI,quilt,sleeve +3"], [])
  audited = plan.audit(batch, [Coat {}]) else panic("an order may have no piece")
  expect ticket(audited, 0, :liner).windows
    == [Window { low: 103.5, high: 104.5 }, Window { low: 64.5, high: 65.5 }]
}

test "a tight shell needs a small liner, and a large liner needs a roomy shell" {
  expect beside("S,shell,PBI,A,109,66.5")
    == [Window { low: 103, high: 104 }, Window { low: 64.5, high: 65.5 }]
  expect beside("L,liner,quilt,A,105,66")
    == [Window { low: 110, high: 111 }, Window { low: 67, high: 68 }]
}
