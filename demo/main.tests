test "every school rebuilds a short book, and the report says so" {
  book = made_up_book(20_000)
  schools = broadcast(Encoder.new(book))
  expect schools.size == 12 and schools.all(school => school.decoder.book() == book)
  expect report(schools, book).count("identical") == 12
  expect report(schools, made_up_book(19_999)).count("WRONG") == 12
}
