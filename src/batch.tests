test show {
  100     => "100"
  33.25   => "33.25"
  10.0625 => "10.0625"
  0       => "0"
  -0.5    => "-0.5"
}

test "a printed length is exact" (length: Length) { expect Length.read(show(length)) == length }
