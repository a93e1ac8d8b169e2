test "a counterclockwise circle has four edges" {
  expect Edge.round(:left, :left, :forward).code() == "LFO"
  expect Edge.round(:left, :right, :forward).code() == "RFI"
  expect Edge.round(:left, :left, :backward).code() == "LBI"
  expect Edge.round(:left, :right, :backward).code() == "RBO"
}

test "an edge is spelled out in plain words" {
  expect Edge.round(:right, :right, :backward).words() == "Right backward inside"
}
