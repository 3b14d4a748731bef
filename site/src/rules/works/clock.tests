test "the river neither empties nor piles up" {
  var works = Works(5)
  for _ in 0..10 {
    expect 40 <= works.yard.objects.size <= 85
    run(edit works, 30)
  }
}
