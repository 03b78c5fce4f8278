import ./samples { batch_of }

fn faults_of(alterations: Str, piece: Str) -> List<Fault> {
  batch = batch_of(["A,M,PBI,quilt,{alterations}"], [piece])
  find(batch.allowances, batch.orders[0], batch.pieces[0], looks_switched: false)
}

test "a reading that matches the plain chart is an omitted alteration" {
  expect faults_of("chest -4; sleeve +3", "S,shell,PBI,A,106,64") == [:omitted_alteration(1)]
  expect faults_of("chest -4; sleeve +3", "L,liner,quilt,A,105,61.5")
    == [:omitted_alteration(0), :omitted_alteration(1)]
}

test "any other reading is just out of allowance" {
  expect faults_of("sleeve +3", "S,shell,PBI,A,110,{each(61, 66, 70)}") == [:out_of_allowance(1)]
  expect faults_of("", "S,shell,Nomex,A,112,64") == [:wrong_fabric, :out_of_allowance(0)]
}

test "a piece is only blamed for its own layer's alteration" {
  expect faults_of("liner sleeve -1", "L,liner,quilt,A,104,62.5") == [:omitted_alteration(1)]
  expect faults_of("liner sleeve -1", "S,shell,PBI,A,110,64") == []
  expect faults_of("liner sleeve {each("-1", "+1")}", "S,shell,PBI,A,110,63")
    == [:out_of_allowance(1)]
}

test "an alteration that's within the allowance isn't missed" {
  expect faults_of("chest +1", "S,shell,PBI,A,110,64") == []
}
