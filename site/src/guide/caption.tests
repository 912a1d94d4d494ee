import ../light/strand { barely_plain }

test "the caption names a whole arc that's in the book, if its spot or its label has the name" {
  (dogs, dog) = (Filter.source(:sun_dog), barely_plain(:plates, [3, 5]))
  expect named_arc(dogs, [:sun_dog], [dog], []) == :sun_dog
  expect named_arc(dogs, [:sun_dog], [], [:sun_dog]) == :sun_dog
  expect named_arc(dogs, [:sun_dog], [Strand { ..dog, share: 0.1 }], [:halo_22]) is none
  expect named_arc(dogs, [:halo_22], [dog], [:sun_dog]) is none
  expect named_arc(:route(:plates, [3, 5]), [:sun_dog], [dog], [:sun_dog]) is none
}
